// How a player did on each word of their quizzes.
import unicode

pub type WeekNumber = Int where it >= 1

pub type Outcome = right | missed

pub data Result { week: WeekNumber, outcome: Outcome, word: Text }

// Returns a line for the player's file.
pub fn Result.line(self) -> Text { "week {@week} {@outcome.name} {@word}" }

// Reads such a line, once it's in capitals.
pub fn Result.parse(line: Str) -> Result? {
  if not looks_like_one(line) { return none }
  [_, digits, outcome, word] = unicode.words(line) else return none
  Result {
    week: try parse_week(digits),
    outcome: try Outcome.from_name(outcome.lower_ascii()),
    word,
  }
}

// WEEK by itself is a word that a player may know.
pub fn looks_like_one(line: Str) -> Bool {
  line.starts_with("WEEK") and unicode.words(line) is ["WEEK", _, ..]
}

pub fn parse_week(digits: Str) -> WeekNumber? { WeekNumber.of(try digits.parse_digits(10)) }
