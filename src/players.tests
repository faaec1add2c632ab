import ./entries { BadLine }
import ./samples { english_list }

fn read_player(file: Str) -> Player {
  Player.parse("Ada.txt", file, english_list("RETAINS\nTEA\nWEEK\nWEEKS"))
}

test "a word that isn't listed is set aside" {
  player = read_player("retains\nRETIANS\nRetains\n")
  expect player.known.keys() == ["RETAINS"]
  expect player.unlisted == [Entry { line_number: 2, text: "RETIANS" }]
}

test "two words on a line are refused, and not taken for one unlisted word" {
  expect read_player("TEA RETAINS") fails BadLine { number: 1, .. }
}

test "results may be in any case, and their words aren't new" {
  player = read_player("Week 5 RIGHT tea # at last\nweek\t2\u{a0}missed  Retains\nweek\nweeks")
  expect player.history.map(marked => marked.line())
    == ["week 5 right TEA", "week 2 missed RETAINS"]
  expect player.known.keys() == ["TEA", "RETAINS", "WEEK", "WEEKS"]
}

test "a result for a word that isn't listed is set aside" {
  player = read_player("week 9 missed RETIANS")
  expect player.history.is_empty() and player.known.is_empty()
  expect player.unlisted == [Entry { line_number: 1, text: "RETIANS" }]
}

test "a malformed result is refused, even if its word isn't listed" {
  line = each(
    "week 0 right TEA",
    "week -1 right TEA",
    "week +1 right TEA",
    "week one right TEA",
    "week 9223372036854775808 right TEA",
    "week 1 wrong TEA",
    "week 1 wrong RETIANS",
    "week 1",
    "week 1 right",
    "week right TEA",
    "week 1 right TEA RETAINS",
    "weeks 1 right TEA",
  )
  expect read_player("TEA\n{line}") fails BadLine { number: 2, .. }
}

test "any result that's printed is read back" (week: results.WeekNumber, outcome: results.Outcome) {
  marked = Result { week, outcome, word: "WEEK" }
  expect read_player(marked.line()).history == [marked]
}

expect name_from("Ada.txt") == "Ada"
expect name_from("Ada") == "Ada"
expect name_from("T. Okon.txt") == "T. Okon"
expect name_from("...txt") == "...txt"

const name_parts: List<Text> = ["Ada", "Ọlá", "Okon-Bello", "Mr.", "T.", "N.J.", "Jr.", "(2)"]

type NamePart = Int where 0 <= it < name_parts.size
type Name = List<NamePart> where it.size > 0

test "a player keeps their whole name, with or without an extension" (parts: Name) {
  name = parts.map(part => name_parts[part]).join(" ")
  expect name_from(name + each("", ".txt", ".TXT", ".csv")) == name
}
