// The line that tells the coach what's in a player's book.
import ./players { Player }
import ./reviews { Backlog }
import ./syllabus { Syllabus }
import ./weeks { Schedule, Week }

pub fn line(course: [Week], syllabus: Syllabus, player: Player, schedule: Schedule) -> Text {
  written = course.count(week => not week.is_skipped())
  if written == 0 {
    backlog = Backlog.new(syllabus.ranked, player.history)
    next = backlog.next_review() else return "{player.name}: no seven-letter words to learn"
    return "{player.name}: nothing to review until week {next}"
  }

  stem_count = course.sum(week => week.lessons.size)
  counts: List<Text> = [
    written.with_noun("week", "weeks"),
    stem_count.with_noun("stem", "stems"),
    course.sum(week => week.new_words().size).with_noun("new word", "new words"),
  ]
  var text = "{player.name}: {counts.join(", ")}"
  if stem_count < i128(schedule.week_count) * schedule.stems_per_week {
    text.add(" (all that are left to learn)")
  }

  review_count = course.sum(week => week.reviews.size)
  if review_count > 0 { text.add(", {review_count.with_noun("review", "reviews")}") }

  // The plan only ends before the last week that was asked for if nothing is waiting.
  if course.last() is some(last) and last.waiting > 0 {
    text.add(", {last.waiting.with_commas()} waiting")
  }

  text
}
