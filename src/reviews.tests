import ./players { Player }
import ./samples { english_bag, english_list }

const list = english_list("ELATION\nTOENAIL\nRETAINS\nZANIEST\nQUICKLY\nPIZZAZZ\nTEA")

const player_file = """
  week 1 missed QUICKLY
  week 1 missed PIZZAZZ
  week 1 missed TEA
  week 2 missed TOENAIL
  week 2 right ELATION
  week 3 missed ZANIEST
  """

// Returns each review's rank and due words, and the number of groups that wait.
fn outline(week: WeekNumber, new_words: [Text], limit: Int?) -> Text {
  require (limit else 1) >= 1

  ranked = ranking.rank(list, english_bag, 7)
  backlog = Backlog.new(ranked, Player.parse("Ada", player_file, list).history)
  choice = backlog.choose(week, new_words, limit)
  chosen = choice.reviews.map(review => "{review.rank} {review.due.join(" ")}")
  "{chosen.join(", ")} / {choice.waiting}"
}

test "the seven-letter groups that can be drawn are reviewed by rank, once they're due" {
  expect outline(3, [], none) == "1 TOENAIL, 4 QUICKLY / 0"
  expect outline(each(4, 99), [], none) == "1 TOENAIL, 3 ZANIEST, 4 QUICKLY / 0"
}

test "a limit keeps the best ranked, and isn't spent on a group that's asked anyway" {
  expect outline(4, [], 1) == "1 TOENAIL / 2"
  expect outline(4, ["ELATION"], 1) == "3 ZANIEST / 1"
  expect outline(4, [], 3) == outline(4, [], none)
}

test "the next review is the earliest of a group that can be drawn" {
  ranked = ranking.rank(list, english_bag, 7)
  var backlog = Backlog.new(ranked, Player.parse("Ada", player_file, list).history)
  var next: List<i128?> = [backlog.next_review()]
  for week in [4, 6, 10] {
    backlog.count_as_right(["QUICKLY", "TOENAIL", "ZANIEST"], week)
    next.push(backlog.next_review())
  }

  expect next == [2, 6, 10, none]
}
