// Names and lays out a week's four sheets: its booklet, quiz, answers and new words.
import unicode
import ./lessons { Lesson }
import ./ranking { Group, describe_chance }
import ./results { WeekNumber }
import ./reviews { Review }
import ./syllabus { Syllabus }
import ./weeks { Week }

// This many seven-letter words fit beside a booklet's other columns on an 80-column page.
const words_per_line = 4

pub data Sheet { file_name: Text, text: Text }

pub fn lay_out(player: Str, course: [Week], syllabus: Syllabus) -> List<Sheet> {
  var pages = List<Sheet>()
  for week in course {
    if week.is_skipped() { continue }
    pages.push(sheet(week, "booklet", booklet(player, week, syllabus)))
    pages.push(sheet(week, "quiz", quiz(player, week)))
    pages.push(sheet(week, "answers", answers(player, week)))
    pages.push(sheet(week, "new-words", new_word_list(week)))
  }

  pages
}

fn sheet(week: Week, kind: Str, take text: Text) -> Sheet {
  Sheet { file_name: file_name(week.number, kind), text }
}

pub fn file_name(week: WeekNumber, kind: Str) -> Text { "week-{week.zero_pad(2)}-{kind}.txt" }

fn booklet(player: Str, week: Week, syllabus: Syllabus) -> Text {
  stem_count = week.lessons.size.with_noun("stem", "stems")
  var text = heading(player, week, "booklet")
  text.add("This week has {stem_count} and {count_new(week.new_words())}.\n")
  text.add("Add one tile to a stem, and rearrange. A star marks a word that's new to you.\n")
  text.add("Rank 1 is the likeliest group of seven letters to be drawn.\n")
  for lesson in week.lessons { text.add("\n{lesson_text(lesson, syllabus)}") }

  if not week.reviews.is_empty() { text.add("\n{review_text(week.reviews, syllabus)}") }

  text
}

fn lesson_text(lesson: Lesson, syllabus: Syllabus) -> Text {
  spelled = syllabus.without_omitted(syllabus.list.anagrams(lesson.stem.letters))
  reminder = if spelled.is_empty() { "" } else { " ({spelled.join(", ")})" }
  title = "Stem {Text.from_chars(lesson.stem.letters)}{reminder}: {count_new(lesson.new_words)}"

  stars = Flags { sign: "*", words: Set.of(lesson.new_words) }
  var lines: List<List<Text>> = [["Add", "Letters", "Rank", "Chance", "Words"]]
  for extension in lesson.stem.extensions {
    var row = group_row(extension.group, extension.rank, stars, syllabus)
    row.labels.insert(0, "+{extension.tile}")
    lines.append(row.wrapped())
  }

  "{title}\n\n{unicode.format_table(lines, [:left, :left, :right])}"
}

fn review_text(week_reviews: [Review], syllabus: Syllabus) -> Text {
  var lines: List<List<Text>> = [["Letters", "Rank", "Chance", "Words"]]
  for review in week_reviews {
    due = Flags { sign: "!", words: Set.of(review.due) }
    lines.append(group_row(review.group, review.rank, due, syllabus).wrapped())
  }

  listing = unicode.format_table(lines, [:left, :right])
  "Review\nAn exclamation mark follows a word that you missed, and that's due again.\n\n{listing}"
}

// A group looks the same under a stem and in a review.
fn group_row(group: Group, rank: Int, flags: Flags, syllabus: Syllabus) -> Row {
  chance = describe_chance(group.draws, syllabus.all_handfuls)
  Row {
    labels: [Text.from_chars(group.letters), "{rank}", chance],
    words: flags.applied_to(syllabus.without_omitted(group.words)),
  }
}

fn quiz(player: Str, week: Week) -> Text {
  var text = heading(player, week, "quiz")
  text.add("Write every word that uses all seven letters. There's a space for each.\n\n")
  text + question_table(week, answers => answers.map(_ => "_".repeat(12)))
}

// An answer is complete, as marking expects, so it has any omitted anagrams of the words asked for.
fn answers(player: Str, week: Week) -> Text {
  stars = Flags { sign: "*", words: Set.of(week.new_words()) }
  total = week.questions.sum(question => question.answers.size)
  var text = heading(player, week, "answers")
  text.add("Score a point for each word, out of {total}. A star marks this week's new words.\n\n")
  text + question_table(week, words => stars.applied_to(words))
}

// The quiz and its answer sheet are both laid out here, so that their numbers agree.
fn question_table(week: Week, show_answers: fn([Text]) -> List<Text>) -> Text {
  var lines = List<List<Text>>()
  for at, question in week.questions {
    labels: List<Text> = ["{at + 1}.", Text.from_chars(question.letters)]
    lines.append(Row { labels, words: show_answers(question.answers) }.wrapped())
  }

  unicode.format_table(lines, [:right])
}

// The coach can add this to the player's file of known words as it is.
fn new_word_list(week: Week) -> Text {
  "# Week {week.number}\n" + week.new_words().sorted().map(word => "{word}\n").join("")
}

fn heading(player: Str, week: Week, kind: Str) -> Text {
  title = "Week {week.number} {kind} for {player}"
  "{title}\n{"=".repeat(unicode.grapheme_count(title))}\n"
}

fn count_new(words: [Text]) -> Text { words.size.with_noun("new word", "new words") }

// The sign that follows each of these words on a sheet.
data Flags { sign: Str, words: Set<Text> }

fn Flags.applied_to(self, words: [Text]) -> List<Text> {
  words.map(word => if @words.has(word) { "{word}{@sign}" } else { "{word}" })
}

// A row of a table, which may have too many words for one line.
data Row { labels: List<Text>, words: List<Text> }

// Returns the cells of each line. Only the first has the labels, and no words make no lines.
fn Row.wrapped(self) -> List<List<Text>> {
  var lines = List<List<Text>>()
  for words in @words.chunks(words_per_line) {
    var cells = if lines.is_empty() { copy @labels } else { List<Text>.filled(@labels.size, "") }
    cells.extend(words)
    lines.push(cells)
  }

  lines
}
