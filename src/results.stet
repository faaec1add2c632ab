// How a player did on each word of their quizzes.

pub type WeekNumber = Int where it >= 1

pub fn parse_week(digits: Str) -> WeekNumber? { WeekNumber.of(try digits.parse_digits(10)) }
