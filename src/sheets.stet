// The text that people read.
import unicode
import ./draws
import ./lessons { Lesson }
import ./ranking { describe_chance }
import ./results { WeekNumber }
import ./reviews { Review }
import ./syllabus { Syllabus }
import ./tiles { TileSet }
import ./weeks { Week }
import ./words { WordList }

// This many seven-letter words fit beside a booklet's other columns on an 80-column page.
const words_per_line = 4

pub data Sheet { file_name: Text, text: Text }

pub fn lay_out(player: Str, course: [Week], syllabus: Syllabus) -> List<Sheet> {
  var pages = List<Sheet>()
  for week in course {
    if week.is_skipped() { continue }
    pages.push(sheet(week, "booklet", booklet(player, week, syllabus)))
    pages.push(sheet(week, "quiz", quiz(player, week)))
    pages.push(sheet(week, "answers", answers(player, week)))
    pages.push(sheet(week, "new-words", new_word_list(week)))
  }

  pages
}

fn sheet(week: Week, kind: Str, take text: Text) -> Sheet {
  Sheet { file_name: file_name(week.number, kind), text }
}

pub fn file_name(week: WeekNumber, kind: Str) -> Text { "week-{week.zero_pad(2)}-{kind}.txt" }

// Lists the `top` likeliest groups of one length, or all of them.
pub fn ranking_table(list: WordList, bag: TileSet, length: Int, top: Int?) -> Text {
  groups = ranking.rank(list, bag, length)
  if groups.is_empty() {
    return "The word list has no words of {length.with_noun("letter", "letters")}.\n"
  }

  all_handfuls = draws.of_size(bag, length)
  var rows: List<List<Text>> = [["Rank", "Letters", "Draws", "Chance", "Words"]]
  for at, group in groups.first_items(top else groups.size) {
    rows.push([
      "{at + 1}",
      Text.from_chars(group.letters),
      group.draws.decimal().with_commas(),
      describe_chance(group.draws, all_handfuls),
      group.words.join(" "),
    ])
  }

  unicode.format_table(rows, [:right, :left, :right])
}

pub fn booklet(player: Str, week: Week, syllabus: Syllabus) -> Text {
  stem_count = week.lessons.size.with_noun("stem", "stems")
  var text = heading(player, week, "booklet")
  text.add("This week has {stem_count} and {count_new(week.new_words())}.\n")
  text.add("Add one tile to a stem, and rearrange. A star marks a word that's new to you.\n")
  text.add("Rank 1 is the likeliest group of seven letters to be drawn.\n")
  for lesson in week.lessons { text.add("\n{lesson_text(lesson, syllabus)}") }

  if not week.reviews.is_empty() { text.add("\n{review_text(week.reviews, syllabus)}") }

  text
}

fn lesson_text(lesson: Lesson, syllabus: Syllabus) -> Text {
  spelled = shown(syllabus.list.anagrams(lesson.stem.letters), syllabus.omitted)
  reminder = if spelled.is_empty() { "" } else { " ({spelled.join(", ")})" }
  title = "Stem {Text.from_chars(lesson.stem.letters)}{reminder}: {count_new(lesson.new_words)}"

  new_words = Set.of(lesson.new_words)
  var rows: List<List<Text>> = [["Add", "Letters", "Rank", "Chance", "Words"]]
  for extension in lesson.stem.extensions {
    group = extension.group
    labels: List<Text> = [
      "+{extension.tile}",
      Text.from_chars(group.letters),
      "{extension.rank}",
      describe_chance(group.draws, syllabus.all_handfuls),
    ]
    rows.append(wrapped_rows(labels, flagged(shown(group.words, syllabus.omitted), new_words, "*")))
  }

  "{title}\n\n{unicode.format_table(rows, [:left, :left, :right])}"
}

fn review_text(week_reviews: [Review], syllabus: Syllabus) -> Text {
  var rows: List<List<Text>> = [["Letters", "Rank", "Chance", "Words"]]
  for review in week_reviews {
    group = review.group
    labels: List<Text> = [
      Text.from_chars(group.letters),
      "{review.rank}",
      describe_chance(group.draws, syllabus.all_handfuls),
    ]
    rows.append(
      wrapped_rows(labels, flagged(shown(group.words, syllabus.omitted), Set.of(review.due), "!"))
    )
  }

  listing = unicode.format_table(rows, [:left, :right])
  "Review\nAn exclamation mark follows a word that you missed, and that's due again.\n\n{listing}"
}

pub fn quiz(player: Str, week: Week) -> Text {
  var text = heading(player, week, "quiz")
  text.add("Write every word that uses all seven letters. There's a space for each.\n\n")
  text + question_table(week, answers => answers.map(_ => "_".repeat(12)))
}

// An answer is complete, as marking expects, so it has any omitted anagrams of the words asked for.
pub fn answers(player: Str, week: Week) -> Text {
  new_words = Set.of(week.new_words())
  total = week.questions.sum(question => question.answers.size)
  var text = heading(player, week, "answers")
  text.add("Score a point for each word, out of {total}. A star marks this week's new words.\n\n")
  text + question_table(week, words => flagged(words, new_words, "*"))
}

// The quiz and its answer sheet are both laid out here, so that their numbers agree.
fn question_table(week: Week, show_answers: fn([Text]) -> List<Text>) -> Text {
  var rows = List<List<Text>>()
  for at, question in week.questions {
    labels: List<Text> = ["{at + 1}.", Text.from_chars(question.letters)]
    rows.append(wrapped_rows(labels, show_answers(question.answers)))
  }

  unicode.format_table(rows, [:right])
}

// The coach can add this to the player's file of known words as it is.
pub fn new_word_list(week: Week) -> Text {
  "# Week {week.number}\n" + week.new_words().sorted().map(word => "{word}\n").join("")
}

fn heading(player: Str, week: Week, kind: Str) -> Text {
  title = "Week {week.number} {kind} for {player}"
  "{title}\n{"=".repeat(unicode.grapheme_count(title))}\n"
}

fn count_new(words: [Text]) -> Text { words.size.with_noun("new word", "new words") }

fn shown(words: [Text], omitted: Set<Text>) -> List<Text> {
  words.filter(word => not omitted.has(word))
}

fn flagged(words: [Text], chosen: Set<Text>, flag: Str) -> List<Text> {
  words.map(word => if chosen.has(word) { "{word}{flag}" } else { "{word}" })
}

// Returns table rows that hold all the words. Only the first has the labels, and no words make no
// rows.
fn wrapped_rows(labels: [Text], words: [Text]) -> List<List<Text>> {
  var rows = List<List<Text>>()
  for line in words.chunks(words_per_line) {
    var row = if rows.is_empty() { copy labels } else { List<Text>.filled(labels.size, "") }
    row.extend(line)
    rows.push(row)
  }

  rows
}
