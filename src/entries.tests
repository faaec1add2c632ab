import ./samples { Letter, spell }

// Every way to end a line that Unicode has.
const endings: List<Text> = ["\n", "\r\n", "\r", "\u{b}", "\u{c}", "\u{85}", "\u{2028}", "\u{2029}"]

type Ending = Int where 0 <= it < endings.size

// Spaces, a byte-order mark, characters with no width, marks of direction and a soft hyphen.
const unseen: List<Char> =
  " \t\u{a0}\u{3000}\u{feff}\u{200b}\u{200d}\u{2060}\u{200e}\u{202c}\u{ad}".char_list()

type Unseen = Int where 0 <= it < unseen.size

// One line of a file. The word may be empty.
data Line {
  before: List<Unseen>,
  word: List<Letter>,
  after: List<Unseen>,
  comment: Text?,
  ending: Ending,
}

fn padding(choices: [Unseen]) -> Text { Text.from_chars(choices.map(choice => unseen[choice])) }

fn Line.typed(self) -> Text {
  var text = padding(@before) + spell(@word).lower_ascii() + padding(@after)
  if @comment is some(comment) { text.add("#{comment}") }
  for ending in endings { text = text.replace(ending, "#") }

  // An empty line's LF would pair up with a CR before it.
  if text.is_empty() { text.add(" ") }
  text + endings[@ending]
}

test "a file's entries are just the words that the coach sees in it" (lines: List<Line>) {
  var expected = List<Entry>()
  for index, line in lines {
    if line.word.is_empty() { continue }
    expected.push(Entry { line_number: index + 1, text: spell(line.word) })
  }

  expect read(lines.map(line => line.typed()).join("")) == expected
}
