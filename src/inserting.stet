// Puts a result into a file's text. It only ever inserts, so the comments and the layout are kept.
import unicode
import ./notation { Pairing }
import ./words { Phrase }

// Where in the file another result belongs, and the punctuation that goes around it.
pub data Slot { at: Size, before: Text = "", after: Text = "" }

// `after` is `before` with something added in one place.
pub spec fn has_one_insertion(before: [u8], after: [u8]) -> Bool {
  after.size >= before.size and any at in 0..=before.size {
    after[..at] == before[..at] and after[at + after.size - before.size..] == before[at..]
  }
}

pub fn with_result(text: Str, slot: Slot, winner: Str) -> Text {
  claim has_one_insertion(text.bytes, result.bytes)

  added = "{slot.before}{words.spelled(winner)}{slot.after}"
  "{text[..slot.at]}{added}{text[slot.at..]}"
}

// Returns the slot for the pairing's next result. `text` is the file that it was read from.
pub fn next_slot(text: Str, pairing: Pairing) -> Slot {
  match pairing.parentheses {
    :missing(at) => {
      (written, _) = unicode.split_suffix_where(text[..at], c => c.is_space())
      Slot { at: written.size, before: " (", after: ")" }
    }
    :around(start, end) => {
      last = pairing.results.last()
      if slot_above(text[..end], last) is some(own_line) { return own_line }
      if last is some(written) {
        Slot { at: written.end, before: ", " }
      } else {
        Slot { at: start }
      }
    }
  }
}

// If a ) begins its line, the next result gets a new line above it. That keeps a comment after the
// last result with that result. `text` is the file up to the ).
fn slot_above(text: Str, last: Phrase?) -> Slot? {
  (above, closing_indent) = unicode.split_suffix_where(text, c => c.is_space() and c != '\n')
  if not above.ends_with("\n") { return none }

  line_end = if above.ends_with("\r\n") { "\r\n" } else { "\n" }
  written = last else return Slot { at: above.size, before: "{closing_indent}  ", after: line_end }
  comma = if words.comma_after(text, written) is none { "" } else { "," }
  Slot { at: above.size, before: indent_at(text, written.start), after: "{comma}{line_end}" }
}

// Returns the spaces and tabs that begin the line which `at` is on.
fn indent_at(text: Str, at: Size) -> Str {
  line_start = if text[..at].find_last('\n') is some(line_break) { line_break + 1 } else { 0 }
  unicode.split_prefix_where(text[line_start..], c => c is ' ' | '\t').0
}
