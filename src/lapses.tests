import ./results { Outcome }

// Takes TEA's results, such as "1 missed, 2 right".
fn lapses_after(outline: Str) -> Lapses {
  Lapses.new(outline.split(',').map(part => {
    Result.parse("WEEK {part.trim().upper_ascii()} TEA") else panic("that's a result")
  }))
}

fn due_after(outline: Str) -> i128? { lapses_after(outline).due_week("TEA") }

test due_after {
  "1 right"                                       => none
  "3 missed"                                      => 4
  "3 missed, 5 right"                             => 7
  "3 missed, 5 right, 6 right"                    => 10
  "3 missed, 5 right, 6 right, 7 right"           => none
  "3 missed, 5 right, 6 right, 7 right, 8 right"  => none
  "3 missed, 5 right, 6 right, 7 right, 9 missed" => 10
  "6 right, 5 right, 3 missed, 1 missed, 2 right" => 10
  "3 missed, 5 right, 5 right, 5 right"           => 7
  "3 right, 3 missed, 3 right"                    => 4
  "9223372036854775807 missed"                    => 9223372036854775808
}

type Early = Int where 1 <= it <= 9

test "a word that's counted as right is due as if it had that result" (
  marks: List<(Early, Outcome)>,
  week: Early,
) {
  history = marks.map(mark => Result { week: mark.0, outcome: mark.1, word: "TEA" })
  var lapses = Lapses.new(history)
  lapses.count_as_right(["TEA", "EAT", "TEA"], week)
  expect lapses.due_week("TEA")
    == Lapses.new(history + [Result { week, outcome: :right, word: "TEA" }]).due_week("TEA")
  expect lapses.due_week("EAT") is none
}
