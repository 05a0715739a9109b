// Takes a result out of a file's text. It only ever deletes, and never reaches into a comment.
import unicode
import ./words { Phrase, comma_after }

// Returns the text without `last`, which ends its list, or the comma that it needed. `previous` is
// the result before it.
pub fn without_result(text: Str, last: Phrase, previous: Phrase?) -> Text {
  comma = spare_comma(text, last, previous) else return cut(text, last.start, last.end)

  // The later of the two goes first, so that the other doesn't move.
  if comma < last.start {
    cut(cut(text, last.start, last.end), comma, comma + 1)
  } else {
    cut(cut(text, comma, comma + 1), last.start, last.end)
  }
}

// If there's a comma on each side, this picks the one that `record` would have written.
fn spare_comma(text: Str, last: Phrase, previous: Phrase?) -> Size? {
  before = if previous is some(earlier) { comma_after(text, earlier) } else { none }
  if before is some(at) and not text[at..last.start].has('\n') { return at }
  comma_after(text, last) else before
}

// Removes a piece of a line, with the spaces on one side of it, or the line if that's all it has.
fn cut(text: Str, start: Size, end: Size) -> Text {
  (before, _) = unicode.split_suffix_where(text[..start], c => is_space_in_line(c))
  (_, after) = unicode.split_prefix_where(text[end..], c => is_space_in_line(c))
  (from, to) = match (before.ends_with("\n"), after.starts_with("\n")) {
    (true, true) => (before.size, text.size - after.size + 1)
    (true, false) => (start, text.size - after.size)  // The rest of the line keeps the indent.
    (false, _) => (before.size, end)
  }

  "{text[..from]}{text[to..]}"
}

fn is_space_in_line(c: Char) -> Bool { c.is_space() and c != '\n' }
