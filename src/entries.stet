// What the coach's files have in common: an entry on each line, in either case, and # for comments.
import unicode

// A line that can't be used. The message says why, in the coach's words.
pub data BadLine { number: Int, message: Text }

pub data Entry { line_number: Int, text: Text }

// Returns the lines that say something, in capitals.
pub fn read(file: Str) -> List<Entry> {
  var entries = List<Entry>()
  for index, line in lines_of(file) {
    text = unicode.trim_where(line.cut('#').0, is_unseen)
    if text.is_empty() { continue }
    entries.push(Entry { line_number: index + 1, text: in_capitals(text) })
  }

  entries
}

// A letter such as Ẹ comes out as one character, even if it was typed as a letter and a dot.
pub fn in_capitals(text: Str) -> Text { unicode.nfc(unicode.upper(text)) }

// `lines` only knows LF and CR LF, and a comment would run on past any other line ending.
pub fn lines_of(file: Str) -> List<Str> {
  file.lines().flat_map(line => unicode.split_where(line, ends_a_line))
}

fn ends_a_line(c: Char) -> Bool {
  c is '\r' | '\u{b}' | '\u{c}' | '\u{85}' | '\u{2028}' | '\u{2029}'
}

// Joining files leaves a byte-order mark on a later line, and pasted text brings others like it.
pub fn is_unseen(c: Char) -> Bool { c.is_space() or unicode.is_default_ignorable(c) }

pub fn Entry.problem(self, message: Str) -> BadLine { BadLine { number: @line_number, message } }

pub fn Entry.word(self) -> Str {
  if @text.chars.any(c => c.is_space()) { fail @problem("expected one word on the line") }
  @text
}

test "comments, empty lines, case and a byte-order mark make no difference" {
  expect read("\u{feff}tea\r\n\n# a comment\n  Eat # another\n")
    == [Entry { line_number: 1, text: "TEA" }, Entry { line_number: 4, text: "EAT" }]
}

test "a dotted letter is the same however it was typed" {
  expect read("e\u{323}ja") == [Entry { line_number: 1, text: "\u{1eb8}JA" }]
}
