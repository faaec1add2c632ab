import ./samples { Letter, spell }

// Every way to end a line that Unicode has.
const endings: List<Text> = ["\n", "\r\n", "\r", "\u{b}", "\u{c}", "\u{85}", "\u{2028}", "\u{2029}"]

type Ending = Int where 0 <= it < endings.size

// What the coach sees on one line. The word may be empty.
data Line { word: List<Letter>, comment: Text?, ending: Ending }

fn Line.typed(self) -> Text {
  var text = "{spell(@word).lower_ascii()} "
  if @comment is some(comment) { text.add("#{comment}") }
  for ending in endings { text = text.replace(ending, "#") }
  text + endings[@ending]
}

test "a file's entries are just the words that the coach sees in it" (lines: List<Line>) {
  var expected = List<Entry>()
  for index, line in lines {
    if line.word.is_empty() { continue }
    expected.push(Entry { line_number: index + 1, text: spell(line.word) })
  }

  expect read(lines.map(line => line.typed()).join("")) == expected
}
