// Reads a sheet that's handed in: a quiz with words typed in, or an answer sheet with some deleted.
import unicode
import ./entries { BadLine, in_capitals, is_unseen }
import ./results { WeekNumber }
import ./stems { word_length }
import ./words { WordList }

// A question's letters, and all that's written under it, in capitals.
pub data Attempt { letters: List<Char>, written: List<Text> }

pub data Heading { week: WeekNumber, player: Text }

pub data Paper { heading: Heading, attempts: List<Attempt> }

// What's wrong with a sheet as a whole. A mistake on one of its lines is a `BadLine`.
pub data BadPaper { message: Text }

const no_heading = BadPaper { message: "there's no heading, such as Week 1 quiz for Ada" }

// A quiz could have asked this: seven letters, in alphabetical order, that spell a listed word.
pub spec fn could_be_asked(letters: [Char], list: WordList) -> Bool {
  letters.size == 7
    and letters.is_sorted()
    and any word in list.words { is_permutation(word.char_list(), letters) }
}

// A sheet has no comments, since a name may have a # in it and all that follows a question counts.
pub fn Paper.parse(sheet: Str, list: WordList) -> Paper {
  claim if succeeds {
    every attempt in result.attempts { could_be_asked(attempt.letters, list) }
  }

  var heading: Heading? = none, attempts = List<Attempt>(), totals = List<Text>()
  for index, line in entries.lines_of(sheet) {
    capitals = in_capitals(line)

    // Above the heading, a numbered line is only a note unless it has a question's seven letters.
    if parse_question(capitals) is some((digits, attempt))
        and (heading is not none or attempt.letters.size == word_length) {
      expected = attempts.size + 1
      if digits.parse_digits(10) != expected {
        fail BadLine { number: index + 1, message: "expected question {expected}" }
      }

      if heading is none { fail no_heading }
      check_letters(attempt.letters, index + 1, list)
      attempts.push(attempt)
    } else if edit attempts.last() is some(attempt) {
      attempt.written.append(answers_in(capitals))
    } else if heading is none and parse_heading(line) is some(found) {
      heading = found
    } else if parse_total(capitals) is some(digits) {
      totals.push(digits)
    }
  }

  paper = Paper { heading: heading else fail no_heading, attempts }
  if paper.attempts.is_empty() { fail BadPaper { message: "there are no questions" } }
  for digits in totals { check_total(digits, paper.attempts, list) }
  paper
}

fn check_letters(letters: [Char], line_number: Int, list: WordList) {
  claim succeeds == could_be_asked(letters, list)

  if letters.size != word_length or not letters.is_sorted() {
    fail BadLine {
      number: line_number,
      message: "expected a question's seven letters, in alphabetical order",
    }
  }

  if list.anagrams(letters).is_empty() {
    fail BadLine {
      number: line_number,
      message: "{Text.from_chars(letters)} doesn't spell a word in the word list",
    }
  }
}

// A word counts once, so that a repeated question can't make up for a lost one.
fn check_total(digits: Str, attempts: [Attempt], list: WordList) {
  spelled = Set.of(attempts.flat_map(attempt => list.anagrams(attempt.letters))).size
  if digits.parse_digits(10) != spelled {
    noun = if spelled == 1 { "word" } else { "words" }
    fail BadPaper {
      message: "it's out of {digits}, but its questions spell {spelled} listed {noun}",
    }
  }
}

// Reads a line such as "Week 3 quiz for Ada". The name stays as it's written.
fn parse_heading(line: Str) -> Heading? {
  var rest = line, opening = List<Text>()
  for _ in 0..4 {
    (word, after) = unicode.split_prefix_where(skip_unseen(rest), c => not c.is_space())
    opening.push(in_capitals(word))
    rest = after
  }

  ["WEEK", digits, "QUIZ" | "ANSWERS", "FOR"] = opening else return none

  // A name has to follow the space, but a player's file may be named with nothing but spaces.
  if rest.char_count() < 2 { return none }
  Heading { week: try results.parse_week(digits), player: unicode.trim(rest) }
}

// Returns the digits of an answer sheet's total, which may be too many for an Int.
fn parse_total(line: Str) -> Text? {
  spaced = answers_in(line).join(" ")
  rest = try spaced.cut_text("SCORE A POINT FOR EACH WORD OUT OF ").1
  digits = split_digits(rest).0
  if digits.is_empty() { none } else { digits }
}

// Reads a line such as "1.  AEINRST  RETAINS", and returns the question's number too.
fn parse_question(line: Str) -> (Str, Attempt)? {
  (digits, after_digits) = split_digits(skip_unseen(line))
  after_dot = try skip_unseen(after_digits).strip_prefix(".")
  (letters, rest) = unicode.split_prefix_where(skip_unseen(after_dot), unicode.is_letter)
  if digits.is_empty() or letters.is_empty() { return none }
  (digits, Attempt { letters: letters.char_list(), written: answers_in(rest) })
}

fn answers_in(text: Str) -> List<Text> {
  unicode.split_where(text, separates_answers)
    .map(answer => "{unicode.trim_where(answer, is_unseen)}")
    .filter(answer => not answer.is_empty())
}

fn separates_answers(c: Char) -> Bool {
  c.is_space() or c is '_' | '*' | ',' | '.' | ';' | ':' | '/' | '(' | ')' | '!' | '?'
}

fn split_digits(text: Str) -> (Str, Str) { unicode.split_prefix_where(text, c => c is '0'..='9') }

fn skip_unseen(text: Str) -> Str { unicode.split_prefix_where(text, is_unseen).1 }
