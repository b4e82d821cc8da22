// Splits a plan's text into lines of words, and tells what sort of line each is.
import unicode
import ../plan { Kind }

// Each space or tab before the first word counts as one in `indent`.
pub data Line { indent: Size, words: List<Str> }

pub data BadLine { message: Text }

// The text has to come from `as_seen`.
pub fn lines_of(text: Str) -> List<Line> { split_lines(text).map(line => Line.new(line)) }

// Words that look the same get the same bytes, and CR LF becomes one line break. Marks that change
// the direction of text are kept, so that a statement with one is refused.
pub fn as_seen(text: Str) -> Text {
  var seen = ""
  for char in text.chars {
    if char.is_unsafe_to_print() or not unicode.is_default_ignorable(char) { seen.push_char(char) }
  }

  unicode.nfc(seen).replace("\r\n", "\n")
}

// A page break at the start of a line is dropped, so that numbers agree with an editor's.
fn split_lines(text: Str) -> List<Str> {
  var lines = List<Str>(), start = 0
  for (at, char) in unicode.char_indices(text) {
    if not is_line_break(char) { continue }
    if char != '\u{c}' or at > start { lines.push(text[start..at]) }
    start = at + char.utf8_size()
  }

  lines.push(text[start..])
  lines
}

// A comment that ran on past any of these would swallow the lines below it.
fn is_line_break(char: Char) -> Bool {
  char is '\n' | '\u{b}' | '\u{c}' | '\r' | '\u{85}' | '\u{2028}' | '\u{2029}'
}

fn Line.new(text: Str) -> Line {
  (margin, rest) = unicode.split_prefix_where(text, char => char.is_space())
  Line { indent: margin.char_count(), words: statement_of(rest) }
}

// A line's words, up to its comment. A word such as `#12` is kept, so that it can be refused.
fn statement_of(line: Str) -> List<Str> {
  // Unless the line is all comment, no word is dropped before a `#` that stands alone.
  spec written = unicode.words(line)
  claim if written.size > 0 and not written[0].starts_with("#") {
    result == written[..written.find_where(word => word == "#") else written.size]
  }

  var words = unicode.words(line)
  if words is [first, ..] and first.starts_with("#") { return [] }
  if words.find_where(word => word == "#") is some(comment) { words.truncate(comment) }
  words
}

// The first word of a statement that belongs to a place.
pub type Keyword =
  | admit
  | avoids
  | blocks
  | enter
  | holds
  | leave
  | needs
  | open
  | provides
  | release
  | wait
  | yield

// What a line sets out to be. The rest of it may still be faulty.
pub type Role =
  | blank
  | declaration(kind: Kind, name: Str)
  | nameless(Kind)  // A kind alone declares no place, but it does end the place above.
  | condition
  | statement(Keyword)
  | unknown

pub inline fn Line.role(self) -> Role {
  claim (result is :declaration(_, _)) == is_declaration(@words)

  first = @words.first() else return :blank
  if Keyword.from_name(first) is some(keyword) { return :statement(keyword) }
  if Kind.from_name(first) is some(kind) {
    return if @words.size > 1 { :declaration(kind, @words[1]) } else { :nameless(kind) }
  }

  if first == "condition" { :condition } else { :unknown }
}

pub spec fn is_declaration(words: [Str]) -> Bool {
  words.size >= 2 and Kind.from_name(words[0]) is not none
}

pub spec fn is_recognized(words: [Str]) -> Bool {
  words.size == 0
    or is_declaration(words)
    or words[0] == "condition"
    or Keyword.from_name(words[0]) is not none
}
