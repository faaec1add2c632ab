import ./samples { Letter, english_tiles, spell }
import ./tiles { TileSet }

const title = "Week 3 quiz for Ada\n"

const listed = "RETAINS\nNASTIER\nBILLOWY\nTOENAIL\nẸJALARO"

fn read(sheet: Str, word_file: Str = listed) -> Paper {
  Paper.parse(sheet, WordList.parse(word_file, TileSet.parse("{english_tiles}\nẸ 4")))
}

// Returns a line such as "AEINRST: RETAINS NASTIER" for each question.
fn outline(questions: Str, word_file: Str = listed) -> List<Text> {
  read(title + questions, word_file).attempts.map(attempt => {
    "{Text.from_chars(attempt.letters)}: {attempt.written.join(" ")}"
  })
}

test "a question's answers run on to the next question" {
  sheet = """
    ===================
    Score a point for each word, out of 4.

     1.  AEINRST  retains_____  Nastier,nastier*  ____________

                  __stearin___
     2.  BILLOWY  ____________
    3.aeilnot_elation # or toenail
    """
  expect outline(sheet)
    == ["AEINRST: RETAINS NASTIER NASTIER STEARIN", "BILLOWY: ", "AEILNOT: ELATION # OR TOENAIL"]
}

test "a line is only a question if it begins with a number, a dot and a letter" {
  (line, answers) = each(
    ("2 ELATION", "2 ELATION"),
    (". ELATION", "ELATION"),
    ("X 2. ELATION", "X 2 ELATION"),
    ("2.", "2"),
    ("8.1.2027", "8 1 2027"),
  )
  expect outline("1. AEINRST\n{line}") == ["AEINRST: {answers}"]
}

test "a question needs seven letters, in the order that a quiz prints them" {
  line = each("2. TISANE", "2. RETAINER", "2. ELATI0N", "2. TOENAIL", "2 . A", "2. AAẸJLOR")
  expect outline("1. AEINRST\n{line}") fails BadLine {
    number: 3,
    message: "expected a question's seven letters, in alphabetical order",
  }
}

test "a question's letters have to spell a listed word" {
  expect outline("1. abcdefg") fails BadLine {
    number: 2,
    message: "ABCDEFG doesn't spell a word in the word list",
  }
}

test "a numbered note above the heading is ignored, unless it has seven letters" {
  expect read("1. Bring a pen\n8. January\n{title}1. AEINRST") fails BadLine {
    number: 2,
    message: "expected question 1",
  }

  expect read("1. Bring a pen\n8. March\n{title}1. AEINRST").attempts.size == 1
}

test "a dotted letter is one letter, however it was typed" {
  expect outline("1. aajlore\u{323} e\u{323}jalaro") == ["AAJLORẸ: ẸJALARO"]
}

test "the heading gives the week, and the name as it's written" {
  name = each("Ada", "Mr.  Okon", "Ada #2", "o\u{323}la", "A_for_*", "Ada\u{2764}\u{fe0f}")
  opening =
    each("Week 12 quiz for", "\u{feff}WEEK 12 Answers FOR", "Dear coach,\n week 12 quiz for")
  expect read("{opening} {name} \r\nWeek 4 quiz for Bola\n1. AEINRST").heading
    == Heading { week: 12, player: name }
}

test "a sheet needs a heading above its questions" {
  line = each(
    "",
    "Week 3 quiz for ",
    "Week 0 quiz for Ada",
    "Week -1 quiz for Ada",
    "Week 9223372036854775808 quiz for Ada",
    "Week 3 booklet for Ada",
  )
  expect read("{line}\n1. AEINRST\n{title}") fails BadPaper {
    message: "there's no heading, such as Week 1 quiz for Ada",
  }
}

test "the questions have to be numbered 1, 2, 3 onward" {
  expect outline("RETAINS") fails BadPaper { message: "there are no questions" }
  expect outline("2. AEINRST") fails BadLine { number: 2, message: "expected question 1" }
  number = each("0", "1", "3", "99999999999999999999")
  expect outline("1. AEINRST\n{number}. AEILNOT") fails BadLine {
    number: 3,
    message: "expected question 2",
  }
}

const score_line = "Score a point for each word, out of"

test "a total above question 1 has to be the number of words, however it's spaced" {
  opening = each(score_line, "  score a  POINT for each word,\tout of", "Ada: {score_line}")
  digits = each("0", "1", "3", "20", "99999999999999999999")
  expected = "it's out of {digits}, but its questions spell 2 listed words"
  expect outline("{opening} {digits}.\n1. AEINRST") fails BadPaper { message: expected }
  expect read("{opening} {digits}\n{title}1. AEINRST") fails BadPaper { message: expected }
  expect outline("{opening} 2.\n1. AEINRST") == ["AEINRST: "]
}

test "a second total doesn't hide the first" {
  expect outline("{score_line} 3\n{score_line} 2\n1. AEINRST") fails BadPaper {
    message: "it's out of 3, but its questions spell 2 listed words",
  }
}

test "a total doesn't match once the word list has gained or lost an answer" {
  (word_file, spelled) =
    each(("RETAINS", "1 listed word"), ("RETAINS\nNASTIER\nRETINAS", "3 listed words"))
  expected = "it's out of 2, but its questions spell {spelled}"
  expect outline("{score_line} 2.\n1. AEINRST", word_file) fails BadPaper { message: expected }
}

test "neither a name nor an answer is taken for the total" {
  expect read("Week 3 quiz for {score_line} 9\n1. AEINRST\n{score_line} 9").attempts.size == 1
}

test "each mark on the keyboard either separates two answers or stays in one" {
  mark = Char(u8(each(33..127)))
  typed = "RETAINS{mark}NASTIER"
  read_back = if "_*,.;:/()!?".chars.has(mark) { "RETAINS NASTIER" } else { typed.upper_ascii() }
  expect outline("1. AEINRST {typed}") == ["AEINRST: {read_back}"]
}

const gaps: List<Text> = [
  " ",
  "\t",
  "___",
  "*",
  ", ",
  ".",
  ".\n",
  "; ",
  ":",
  "/",
  " (",
  ")",
  "!?",
  "\n",
  "\r",
  "\r\n  ",
  "\u{2028}",
  "\u{a0}",
  "\u{200b} \u{feff}",
]

type Gap = Int where 0 <= it < gaps.size
type Answer = List<Letter> where it.size > 0

test "whatever is typed under a question is read back under it" (
  typed: List<([Letter; 7], List<(Gap, Answer)>)>,
) {
  var sheet = "1. AAAAAAA", word_file = "AAAAAAA", expected: List<Text> = ["AAAAAAA: "]
  for at, (word, answers) in typed {
    letters = Text.from_chars(spell(word).char_list().sorted())
    word_file.add("\n{spell(word)}")
    sheet.add("\n {at + 2}.  {letters}")
    for (gap, answer) in answers { sheet.add(gaps[gap] + spell(answer).lower_ascii()) }
    expected.push("{letters}: {answers.map(((_, answer)) => spell(answer)).join(" ")}")
  }

  expect outline(sheet, word_file) == expected
}
