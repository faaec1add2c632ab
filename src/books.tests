// Compares the sheets with a plain model of the rules for reviews and omitted words.
import random
import ./results { Outcome }
import ./samples { english_bag, english_list }

// Every group that can be reviewed, by rank.
const groups: List<(Text, Text)> = [
  ("AEILNOT", "ELATION TOENAIL"),
  ("AEINRST", "NASTIER RETAINS RETINAS"),
  ("EILNOTU", "OUTLINE"),
  ("AEINSTZ", "ZANIEST"),
  ("BILLOWY", "BILLOWY"),
  ("CIKLQUY", "QUICKLY"),
]

const listed: List<Text> =
  (groups.map(group => group.1).join(" ") + " PIZZAZZ TEA").words().map(word => "{word}")

data Mark { week: Int, outcome: Outcome, word: Text }

// Goes through the weeks in order. Returns none if the word has no review to come.
fn model_due(word: Str, marks: [Mark]) -> Int? {
  var due: Int? = none, times_right = 0
  for week in 1..40 {
    if marks.has(Mark { week, outcome: :missed, word }) {
      due = week + 1
      times_right = 0
    } else if due is not none and marks.has(Mark { week, outcome: :right, word }) {
      times_right += 1
      due = match times_right {
        1 => week + 2
        2 => week + 4
        else => none
      }
    }
  }

  due
}

fn book_for(lines: [Text], omitted: [Text], schedule: Schedule) -> Book {
  list = english_list(listed.join("\n"))
  player = Player.parse("Ada", lines.join("\n"), list)
  for_team([Enrollment { player, schedule }], Syllabus.new(list, english_bag, Set.of(omitted)))[0]
}

fn Book.text_of(self, week: Int, kind: Str) -> Text {
  name = "week-{week.zero_pad(2)}-{kind}.txt"
  if @sheets.first_where(found => found.file_name == name) is some(found) { found.text } else { "" }
}

// Returns the groups' letters and words that are in the text, in order, with any marks after them.
fn capitals_in(text: Str) -> List<Text> {
  text.words()
    .filter(cell => cell.size >= 7 and cell.bytes[..7].all(b => b is 'A'..='Z'))
    .map(cell => "{cell}")
}

// Returns each line's cells, less the omitted words in a stem's table and the rows that have no
// other.
fn struck_out(booklet: Str, omitted: [Text]) -> List<List<Text>> {
  var lines = List<List<Text>>()
  for line in booklet.lines() {
    cells = line.words().map(cell => "{cell}")
    if not line.starts_with("+") {
      lines.push(cells)
      continue
    }

    left = cells[6..].filter(word => not omitted.has(word))
    if not left.is_empty() { lines.push(cells[..6] + left) }
  }

  lines
}

test "the sheets and the summary agree with a plain model of the reviews" (seed: Int) {
  var rng = random.new(seed)
  var marks = List.filled_by(rng.below(25), _ => Mark {
    week: 1 + rng.below(6),
    outcome: Outcome.all[rng.below(2)],
    word: listed[rng.below(listed.size)],
  })

  quarters_known = rng.below(5)
  known = listed.filter(_ => rng.below(4) < quarters_known)
  limit = 1 + rng.below(6)
  schedule = Schedule {
    first_week: (marks.map(mark => mark.week).max() else 0) + 1 + rng.below(2),
    week_count: 1 + rng.below(12),
    stems_per_week: 1 + rng.below(2),
    review_limit: if limit == 6 { none } else { limit },
  }

  omitted = if each(false, true) { listed.filter(_ => rng.below(3) == 0) } else { [] }
  book = book_for(
    known + marks.map(mark => "week {mark.week} {mark.outcome.name} {mark.word}"),
    omitted,
    schedule,
  )
  without_results = book_for(known + marks.map(mark => mark.word), omitted, schedule)
  as_if_known = book_for(known + marks.map(mark => mark.word) + omitted, [], schedule)
  allowed = listed.filter(word => not omitted.has(word))
  var written = 0, stem_count = 0, word_count = 0, review_count = 0, waiting = 0
  for week in schedule.first_week..schedule.first_week + schedule.week_count {
    plain_booklet = without_results.text_of(week, "booklet")
    new_words = capitals_in(without_results.text_of(week, "new-words"))
    expect struck_out(plain_booklet, [])
      == struck_out(as_if_known.text_of(week, "booklet"), omitted)
    expect new_words == capitals_in(as_if_known.text_of(week, "new-words"))

    due = allowed.filter(word => model_due(word, marks) is some(from) and from <= week)
    taught = groups.filter(group => group.1.words().any(word => new_words.has(word)))
    wanted =
      groups.filter(group => group.1.words().any(word => due.has(word)) and not taught.has(group))
    reviewed = wanted.first_items(limit)

    var review_table = List<Text>()
    for (letters, spelled) in reviewed {
      review_table.push(letters)
      for word in spelled.words().filter(word => allowed.has(word)) {
        review_table.push(word + if due.has(word) { "!" } else { "" })
      }
    }

    booklet = book.text_of(week, "booklet")
    (stems_part, reviews_part) = booklet.cut_text("\nReview\n")
    expect stems_part == plain_booklet
      or (plain_booklet.is_empty() and not stems_part.contains("Stem"))
    expect capitals_in(reviews_part else "") == review_table
    expect capitals_in(book.text_of(week, "new-words")) == new_words

    asked = taught + reviewed
    expect capitals_in(book.text_of(week, "quiz")).sorted() == asked.map(group => group.0).sorted()
    expect capitals_in(book.text_of(week, "answers").replace("*", "")).sorted()
      == asked.flat_map(group => capitals_in("{group.0} {group.1}")).sorted()

    for (_, spelled) in asked {
      for word in spelled.words() { marks.push(Mark { week, outcome: :right, word }) }
    }

    written += Int(not asked.is_empty())
    stem_count += plain_booklet.count("\nStem ")
    word_count += new_words.size
    review_count += reviewed.size
    waiting = wanted.size - reviewed.size
  }

  var expected = "{written.with_noun("week")}, {stem_count.with_noun("stem")}, {word_count.with_noun("new word")}"
  if stem_count < schedule.week_count * schedule.stems_per_week {
    expected.add(" (all that are left to learn)")
  }

  if review_count > 0 { expected.add(", {review_count.with_noun("review")}") }
  if waiting > 0 { expected.add(", {waiting} waiting") }
  if written == 0 {
    to_come = allowed
      .filter(word => groups.any(group => group.1.words().has(word)))
      .filter_map(word => model_due(word, marks))
    expected = if to_come.min() is some(week) {
      "nothing to review until week {week}"
    } else {
      "no seven-letter words to learn"
    }
  }

  expect book.summary == "Ada: {expected}"
  expect book.sheets.size == 4 * written
}
