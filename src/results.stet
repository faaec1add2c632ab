// How a player did on each word of their quizzes.

pub type WeekNumber = Int where it >= 1

pub type Outcome = right | missed

pub data Result { week: WeekNumber, outcome: Outcome, word: Text }

// Returns a line for the player's file.
pub fn Result.line(self) -> Text { "week {@week} {@outcome.name} {@word}" }

pub fn parse_week(digits: Str) -> WeekNumber? { WeekNumber.of(try digits.parse_digits(10)) }
