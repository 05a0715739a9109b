// The smallest pieces of the notation: punctuation, comments, and the phrases between them.
import scan { Scanner }
import unicode

// Something wrong with the file, at a byte offset.
pub data Mistake { at: Size, message: Text }

// A name, a length, a date, a score or the word "bye". In quotes, it's always a name.
pub data Phrase { text: Text, is_quoted: Bool, start: Size, end: Size }

const ends_phrase = ascii_set("[](),=#\"\r\n")
const ends_quote = ascii_set("\"\r\n")
const letters = ascii_set_where(c => c is 'a'..='z' | 'A'..='Z')

// Two spellings are the same name if they have the same key. It ignores case and extra spaces.
pub fn key(name: Str) -> Text { unicode.name_key(single_spaced(name)) }

pub fn single_spaced(text: Str) -> Text { unicode.words(text).join(" ") }

// Skips white space and comments.
pub fn skip_blanks(edit input: Scanner) {
  loop {
    skip_spaces(edit input)
    if not input.eat("#") { return }
    skip_comment(edit input)
  }
}

// The same, but refuses a comment that may have been meant as a result, such as #8 Heat.
pub fn skip_blanks_among_results(edit input: Scanner) {
  loop {
    skip_spaces(edit input)
    if begins_with_seed(input) {
      fail Mistake {
        at: input.offset(),
        message: "this could be a result or a comment: quote the name, or put a space after the #",
      }
    }

    if not input.eat("#") { return }
    skip_comment(edit input)
  }
}

fn skip_spaces(edit input: Scanner) { _ = input.eat_chars_while(c => c.is_space()) }

// Returns whether a name such as #8 Heat could come next. As in any name, a tab counts as a space.
fn begins_with_seed(input: Scanner) -> Bool {
  var ahead = input
  if not ahead.eat("#") or ahead.eat_chars_while(c => c.is_digit()).is_empty() { return false }
  ahead.peek() is some(next) and next.is_space() and not is_line_break(next)
}

// Editors disagree on whether the other line breaks end a line, so the text after one could be
// either more comment or a result. Taking it for the wrong one would give a wrong answer.
fn skip_comment(edit input: Scanner) {
  _ = input.eat_chars_while(c => not is_line_break(c))
  at = input.offset()
  if not unicode.trim(input.eat_until('\n')).is_empty() {
    fail Mistake {
      at,
      message: "a comment has to end with LF or CR LF, and this is another kind of line break",
    }
  }
}

fn is_line_break(c: Char) -> Bool {
  c is '\n' | '\r' | '\u{b}' | '\u{c}' | '\u{85}' | '\u{2028}' | '\u{2029}'
}

// Returns the comment on one line of a valid file. Proofreading relies on this, so the code that
// edits a file mustn't.
pub fn comment_in(line: Str) -> Str? {
  var is_in_quotes = false
  for at, byte in line.bytes {
    if byte == '"' { is_in_quotes = not is_in_quotes }
    if byte == '#' and not is_in_quotes { return line[at..] }
  }

  none
}

// Consumes `mark` if it's the next thing after any blanks.
pub fn eat_mark(edit input: Scanner, mark: Str) -> Bool {
  skip_blanks(edit input)
  input.eat(mark)
}

// Returns where the comma after a phrase is, if it has one. The text has been parsed already.
pub fn comma_after(text: Str, phrase: Phrase) -> Size? {
  var rest = scan.new(text[phrase.end..])
  has_comma = eat_mark(edit rest, ",") catch _ { panic("the parser has read these comments") }
  if has_comma { phrase.end + rest.offset() - 1 } else { none }
}

// Returns the next phrase, or none if punctuation or the end of the file comes first.
pub fn read_phrase(edit input: Scanner) -> Phrase? {
  skip_blanks(edit input)
  start = input.offset()
  is_quoted = input.eat("\"")
  written = input.eat_until_one_of(if is_quoted { ends_quote } else { ends_phrase })
  if is_quoted and not input.eat("\"") {
    fail Mistake { at: start, message: "this quote isn't closed on its line" }
  }

  text = single_spaced(written)
  if text.is_empty() {
    if is_quoted { fail Mistake { at: start, message: "a name can't be empty" } }
    return none
  }

  if text.char_list().any(c => c.is_unsafe_to_print()) {
    fail Mistake { at: start, message: "a name can't have a control character in it" }
  }

  end = if is_quoted { input.offset() } else { start + unicode.trim(written).size }
  Phrase { text, is_quoted, start, end }
}

// Consumes a keyword and the ( after it, if they come next. With no (, the word could be a name.
pub fn eat_opening(edit input: Scanner, keyword: Str) -> Bool {
  var ahead = input
  skip_blanks(edit ahead)
  if not ahead.eat_while(letters).equals_no_case_ascii(keyword) { return false }
  if not eat_mark(edit ahead, "(") { return false }
  input = ahead
  true
}

// Returns a name as it has to be written in the file, which is in quotes only if it needs them.
pub fn spelled(name: Str) -> Text {
  bare = Phrase { text: name, is_quoted: false, start: 0, end: name.size }
  if name.find_in(ends_phrase) is none and not bare.is_reserved() { name } else { "\"{name}\"" }
}

// Returns whether this would be taken for something other than a name.
pub fn Phrase.is_reserved(self) -> Bool { @is_bye() or @score() is not none }

pub fn Phrase.is_bye(self) -> Bool { not @is_quoted and @text.equals_no_case_ascii("bye") }

// Returns the two numbers of a series score, such as 3-1. Word processors write it with an en dash.
pub fn Phrase.score(self) -> (Int, Int)? {
  if @is_quoted { return none }
  hyphenated = @text.replace("–", "-")
  (top, bottom) = hyphenated.cut('-')
  (try top.parse_digits(10), try (try bottom).parse_digits(10))
}

// Returns the numbers in a series' runs of home games, such as 2-2-1.
pub fn Phrase.run_sizes(self) -> List<Int>? {
  if @is_quoted { return none }
  var sizes = List<Int>()
  for digits in @text.replace("–", "-").split('-') { sizes.push(try digits.parse_digits(10)) }
  sizes
}

// Returns the number in "best of 7".
pub fn Phrase.length(self) -> Int? {
  if @is_quoted { return none }
  (try @text.lower_ascii().strip_prefix("best of ")).parse_digits(10)
}
