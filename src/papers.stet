// Reads a sheet that's handed in: a quiz with words typed in, or an answer sheet with some deleted.
import unicode
import ./entries { BadLine, in_capitals, is_unseen }
import ./results { WeekNumber }
import ./stems { word_length }
import ./words { WordList }

// A question's letters, and all that's written under it, in capitals.
pub data Attempt { letters: List<Char>, written: List<Text> }

pub data Heading { week: WeekNumber, player: Text }

pub data Paper { heading: Heading, attempts: List<Attempt> }

// What's wrong with a sheet as a whole. A mistake on one of its lines is a `BadLine`.
pub data BadPaper { message: Text }

// A quiz could have asked this: seven letters, in alphabetical order, that spell a listed word.
pub spec fn could_be_asked(letters: [Char], list: WordList) -> Bool {
  letters.size == 7
    and letters.is_sorted()
    and any word in list.words { is_permutation(word.char_list(), letters) }
}

data Line { number: Int, text: Str }

fn Line.problem(self, message: Str) -> BadLine { BadLine { number: @number, message } }

// A sheet has four parts: any notes, the heading, any instructions, and the questions. It has no
// comments, since a name may have a # in it and all that follows a question counts.
pub fn Paper.parse(sheet: Str, list: WordList) -> Paper {
  claim if succeeds {
    every attempt in result.attempts { could_be_asked(attempt.letters, list) }
  }

  lines = numbered_lines(sheet)
  (notes, heading, below_heading) = split_at_heading(lines)
  (instructions, questions) = split_at_first_question(below_heading)
  attempts = read_questions(questions, list)
  check_totals(notes, attempts, list)
  check_totals(instructions, attempts, list)
  Paper { heading, attempts }
}

fn numbered_lines(sheet: Str) -> List<Line> {
  var lines = List<Line>()
  for index, text in entries.lines_of(sheet) { lines.push(Line { number: index + 1, text }) }
  lines
}

// Returns the lines above the heading, the heading, and the lines below it.
fn split_at_heading(lines: [Line]) -> ([Line], Heading, [Line]) {
  for at, line in lines {
    if parse_heading(line.text) is some(heading) { return (lines[..at], heading, lines[at + 1..]) }

    // Up here, a numbered line is only a note unless it has a question's seven letters.
    if parse_question(in_capitals(line.text)) is some((digits, attempt))
        and attempt.letters.size == word_length {
      check_number(digits, 1, line)
      break
    }
  }

  fail BadPaper { message: "there's no heading, such as Week 1 quiz for Ada" }
}

fn split_at_first_question(lines: [Line]) -> ([Line], [Line]) {
  at = lines.find_where(line => parse_question(in_capitals(line.text)) is not none)
    else fail BadPaper { message: "there are no questions" }
  (lines[..at], lines[at..])
}

// A question's answers run on to the next question.
fn read_questions(lines: [Line], list: WordList) -> List<Attempt> {
  var attempts = List<Attempt>()
  for line in lines {
    capitals = in_capitals(line.text)
    if parse_question(capitals) is some((digits, attempt)) {
      check_number(digits, attempts.size + 1, line)
      check_letters(attempt.letters, line, list)
      attempts.push(attempt)
    } else {
      edit attempt = attempts.last() else panic("the first line is a question")
      attempt.written.append(answers_in(capitals))
    }
  }

  attempts
}

fn check_number(digits: Str, expected: Int, line: Line) {
  if digits.parse_digits(10) != expected { fail line.problem("expected question {expected}") }
}

fn check_letters(letters: [Char], line: Line, list: WordList) {
  claim succeeds == could_be_asked(letters, list)

  if letters.size != word_length or not letters.is_sorted() {
    fail line.problem("expected a question's seven letters, in alphabetical order")
  }

  if list.anagrams(letters).is_empty() {
    fail line.problem("{Text.from_chars(letters)} doesn't spell a word in the word list")
  }
}

fn check_totals(lines: [Line], attempts: [Attempt], list: WordList) {
  for line in lines {
    digits = parse_total(in_capitals(line.text)) else continue

    // A word counts once, so that a repeated question can't make up for a lost one.
    spelled = Set.of(attempts.flat_map(attempt => list.anagrams(attempt.letters))).size
    if digits.parse_digits(10) == spelled { continue }
    noun = if spelled == 1 { "word" } else { "words" }
    fail BadPaper {
      message: "it's out of {digits}, but its questions spell {spelled} listed {noun}",
    }
  }
}

// Reads a line such as "Week 3 quiz for Ada". The name stays as it's written.
fn parse_heading(line: Str) -> Heading? {
  (opening, name) = split_after_words(line, 4)
  ["WEEK", digits, "QUIZ" | "ANSWERS", "FOR"] = opening else return none

  // This comes before the trimming, since a player's file may be named with nothing but spaces.
  if name.is_empty() { return none }
  Heading { week: try results.parse_week(digits), player: unicode.trim(name) }
}

// Returns the first `count` words, in capitals, and what follows the space after the last of them.
fn split_after_words(line: Str, count: Size) -> (List<Text>, Str) {
  var opening = List<Text>(), rest = line
  for _ in 0..count {
    (word, after) = unicode.split_prefix_where(skip_unseen(rest), c => not c.is_space())
    opening.push(in_capitals(word))
    space = after.first_chars(1)
    rest = after.trim_prefix(space)
  }

  (opening, rest)
}

// Returns the digits of an answer sheet's total, which may be too many for an Int.
fn parse_total(line: Str) -> Text? {
  spaced = answers_in(line).join(" ")
  rest = try spaced.cut_text("SCORE A POINT FOR EACH WORD OUT OF ").1
  digits = split_digits(rest).0
  if digits.is_empty() { none } else { digits }
}

// Reads a line such as "1.  AEINRST  RETAINS", and returns the question's number too.
fn parse_question(line: Str) -> (Str, Attempt)? {
  (digits, after_digits) = split_digits(skip_unseen(line))
  after_dot = try skip_unseen(after_digits).strip_prefix(".")
  (letters, rest) = unicode.split_prefix_where(skip_unseen(after_dot), unicode.is_letter)
  if digits.is_empty() or letters.is_empty() { return none }
  (digits, Attempt { letters: letters.char_list(), written: answers_in(rest) })
}

fn answers_in(text: Str) -> List<Text> {
  unicode.split_where(text, separates_answers)
    .map(answer => "{unicode.trim_where(answer, is_unseen)}")
    .filter(answer => not answer.is_empty())
}

fn separates_answers(c: Char) -> Bool {
  c.is_space() or c is '_' | '*' | ',' | '.' | ';' | ':' | '/' | '(' | ')' | '!' | '?'
}

fn split_digits(text: Str) -> (Str, Str) { unicode.split_prefix_where(text, c => c is '0'..='9') }

fn skip_unseen(text: Str) -> Str { unicode.split_prefix_where(text, is_unseen).1 }
