// Gathers the whole team's sheets into named files.
part proofs/books

import ./draws
import ./lapses
import ./lessons
import ./players { Player }
import ./quiz
import ./ranking { Group }
import ./results { Result }
import ./reviews { Backlog }
import ./sheets
import ./stems { Stem }
import ./summary
import ./tiles { TileSet }
import ./warnings { Warning, is_warned_of }
import ./weeks { Schedule, Week }
import ./words { WordList }

pub data Enrollment { player: Player, schedule: Schedule }
  where player.history.all(marked => marked.week < schedule.first_week)

// One player's folder. `summary` tells the coach what's in it. `course` is the weeks that the
// sheets show, which only claims need.
pub data Book {
  player: Text,
  course: ProofOnly<List<Week>>,
  sheets: List<sheets.Sheet>,
  summary: Text,
  warnings: List<Warning>,
}

// No omitted word is new or due, and each review has a due word to bring it.
spec fn leaves_out(course: [Week], omitted: Set<Text>) -> Bool {
  every week in course {
    (every lesson in week.lessons {
      every word in lesson.new_words { not omitted.has(word) }
    })
      and every review in week.reviews {
        review.due.size > 0 and every word in review.due { not omitted.has(word) }
      }
  }
}

// Each group under a stem or in a review has the rank and the draw count that the ranking gives it.
spec fn agrees_with(course: [Week], ranked: [Group]) -> Bool {
  every week in course {
    (every lesson in week.lessons {
      every extension in lesson.stem.extensions {
        ranked.get(extension.rank - 1) == extension.group.value
      }
    }) and every review in week.reviews { ranked.get(review.rank - 1) == review.group }
  }
}

// Returns a book for each player, in the same order.
pub fn for_team(
  team: [Enrollment],
  list: WordList,
  bag: TileSet,
  omitted: Set<Text>,
) -> List<Book> {
  claim result.size == team.size
  claim if ranking.rank(list, bag, 7) returns ranked and stems.find(ranked) returns all_stems {
    stems.are_all(all_stems, list, bag) and every at, book in result {
      book.player == team[at].player.name
        and weeks.is_course(
          book.course,
          list,
          all_stems,
          team[at].player.omitting(omitted).known,
          ranked,
          team[at].player.omitting(omitted).history,
          team[at].schedule,
        )
    }
  }

  claim every book in result { leaves_out(book.course, omitted) }
  claim every book in result { is_warned_of(book.course, omitted, book.warnings) }

  // The ranking is made from the whole list, whatever is omitted.
  claim if ranking.rank(list, bag, 7) returns ranked {
    every book in result { agrees_with(book.course, ranked) }
  }

  claim if draws.of_size(bag, 7) returns all_handfuls {
    every book in result {
      if sheets.lay_out(book.player, book.course, list, omitted, all_handfuls) returns pages {
        book.sheets == pages
      }
    }
  }

  ranked = ranking.rank(list, bag, stems.word_length)
  all_stems = stems.find(ranked)
  all_handfuls = draws.of_size(bag, stems.word_length)
  var books = List<Book>()
  for position, enrollment in team {
    invariant books.size == position
    invariant every at, book in books {
      book.player == team[at].player.name
        and weeks.is_course(
          book.course,
          list,
          all_stems,
          team[at].player.omitting(omitted).known,
          ranked,
          team[at].player.omitting(omitted).history,
          team[at].schedule,
        )
    }

    // Without this, the proof takes a long search.
    invariant every book in books {
      if sheets.lay_out(book.player, book.course, list, omitted, all_handfuls) returns pages {
        book.sheets == pages
      }
    }

    player = enrollment.player.omitting(omitted)
    schedule = enrollment.schedule
    backlog = Backlog.new(ranked, player.history)
    course = weeks.plan(list, all_stems, player.known, backlog, schedule)
    proof omitted_words_stay_out(course, ranked, all_stems, player, list, schedule, omitted)
    proof ranks_are_kept(course, ranked, all_stems, player, list, schedule)
    books.push(Book {
      player: player.name,
      course: proof_only(course),
      sheets: sheets.lay_out(player.name, course, list, omitted, all_handfuls),
      summary: summary.line(player.name, course, backlog, schedule),
      warnings: warnings.find(course, omitted),
    })
  }

  books
}
