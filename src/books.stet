// Makes each player's book, from the plan of their weeks.
part proofs/books

import ./lapses
import ./lessons
import ./players { Player }
import ./quiz
import ./ranking { Group }
import ./results { Result }
import ./sheets { Sheet }
import ./stems
import ./summary
import ./syllabus { Syllabus }
import ./tiles { TileSet }
import ./warnings { Warning, is_warned_of }
import ./weeks { Schedule, Week }
import ./words { WordList }

pub data Enrollment { player: Player, schedule: Schedule }
  where player.history.all(marked => marked.week < schedule.first_week)

// One player's folder. `summary` tells the coach what's in it. `course` is the weeks that the
// sheets show, which only claims need.
pub data Book {
  player: Text,
  course: ProofOnly<List<Week>>,
  sheets: List<Sheet>,
  summary: Text,
  warnings: List<Warning>,
}

// No omitted word is new or due, and each review has a due word to bring it.
spec fn leaves_out(course: [Week], omitted: Set<Text>) -> Bool {
  every week in course {
    (every lesson in week.lessons {
      every word in lesson.new_words { not omitted.has(word) }
    })
      and every review in week.reviews {
        review.due.size > 0 and every word in review.due { not omitted.has(word) }
      }
  }
}

// Each group under a stem or in a review has the rank and the draw count that the ranking gives it.
spec fn agrees_with(course: [Week], ranked: [Group]) -> Bool {
  every week in course {
    (every lesson in week.lessons {
      every extension in lesson.stem.extensions {
        ranked.get(extension.rank - 1) == extension.group.value
      }
    }) and every review in week.reviews { ranked.get(review.rank - 1) == review.group }
  }
}

// Every rule for one player's book.
spec fn is_book_for(book: Book, enrollment: Enrollment, syllabus: Syllabus) -> Bool {
  learner = enrollment.player.omitting(syllabus.omitted)
  book.player == enrollment.player.name
    and weeks.is_course(book.course, syllabus, learner, enrollment.schedule)
    and leaves_out(book.course, syllabus.omitted)
    and agrees_with(book.course, syllabus.ranked)
    and is_warned_of(book.course, syllabus.omitted, book.warnings)
}

// Returns a book for each player, in the same order.
pub fn for_team(team: [Enrollment], syllabus: Syllabus) -> List<Book> {
  claim result.size == team.size
  claim every at, book in result { is_book_for(book, team[at], syllabus) }
  claim every book in result {
    if sheets.lay_out(book.player, book.course, syllabus) returns pages { book.sheets == pages }
  }

  var books = List<Book>()
  for enrollment in team { books.push(for_player(enrollment, syllabus)) }
  books
}

fn for_player(enrollment: Enrollment, syllabus: Syllabus) -> Book {
  claim is_book_for(result, enrollment, syllabus)

  learner = enrollment.player.omitting(syllabus.omitted)
  schedule = enrollment.schedule
  course = weeks.plan(syllabus, learner, schedule)
  proof omitted_words_stay_out(course, syllabus, learner, schedule)
  proof ranks_are_kept(course, syllabus, learner, schedule)
  Book {
    player: learner.name,
    course: proof_only(course),
    sheets: sheets.lay_out(learner.name, course, syllabus),
    summary: summary.line(course, syllabus, learner, schedule),
    warnings: warnings.find(course, syllabus.omitted),
  }
}
