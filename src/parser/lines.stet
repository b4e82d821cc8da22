// Splits a plan's text into lines, and each line into words.
import unicode
import ../plan { Kind }

// Each space or tab before the first word counts as one in `indent`.
pub data Line { indent: Size, words: List<Str> }

pub data BadLine { message: Text }

// The text has to come from `as_seen`.
pub fn lines_of(text: Str) -> List<Line> { split_lines(text).map(line => Line.new(line)) }

// Words that look the same get the same bytes, and CR LF becomes one line break. Marks that change
// the direction of text are kept, so that a statement with one is refused.
pub fn as_seen(text: Str) -> Text {
  var seen = ""
  for char in text.chars {
    if char.is_unsafe_to_print() or not unicode.is_default_ignorable(char) { seen.push_char(char) }
  }

  unicode.nfc(seen).replace("\r\n", "\n")
}

// A page break at the start of a line is dropped, so that numbers agree with an editor's.
fn split_lines(text: Str) -> List<Str> {
  var lines = List<Str>(), start = 0
  for (at, char) in unicode.char_indices(text) {
    if not is_line_break(char) { continue }
    if char != '\u{c}' or at > start { lines.push(text[start..at]) }
    start = at + char.utf8_size()
  }

  lines.push(text[start..])
  lines
}

// A comment that ran on past any of these would swallow the lines below it.
fn is_line_break(char: Char) -> Bool {
  char is '\n' | '\u{b}' | '\u{c}' | '\r' | '\u{85}' | '\u{2028}' | '\u{2029}'
}

fn Line.new(text: Str) -> Line {
  (margin, rest) = unicode.split_prefix_where(text, char => char.is_space())
  Line { indent: margin.char_count(), words: statement_of(rest) }
}

// A line's words, up to its comment. A word such as `#12` is kept, so that it can be refused.
fn statement_of(line: Str) -> List<Str> {
  // Unless the line is all comment, no word is dropped before a `#` that stands alone.
  spec written = unicode.words(line)
  claim if written.size > 0 and not written[0].starts_with("#") {
    result == written[..written.find_where(word => word == "#") else written.size]
  }

  var words = unicode.words(line)
  if words is [first, ..] and first.starts_with("#") { return [] }
  if words.find_where(word => word == "#") is some(comment) { words.truncate(comment) }
  words
}

pub spec fn is_declaration(words: [Str]) -> Bool {
  words.size >= 2 and Kind.from_name(words[0]) is not none
}
