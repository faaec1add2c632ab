// Gathers the whole team's sheets into named files.
part proofs/books

import ./draws
import ./lapses
import ./lessons
import ./players { Player }
import ./quiz
import ./ranking { Group }
import ./results { Result }
import ./reviews { Backlog }
import ./sheets
import ./stems { Stem }
import ./summary
import ./tiles { TileSet }
import ./warnings { Warning, is_warned_of }
import ./weeks { Schedule, Week }
import ./words { WordList }

pub data Enrollment { player: Player, schedule: Schedule }
  where player.history.all(marked => marked.week < schedule.first_week)

// One player's folder. `summary` tells the coach what's in it. `course` is the weeks that the
// sheets show, which only claims need.
pub data Book {
  player: Text,
  course: ProofOnly<List<Week>>,
  sheets: List<sheets.Sheet>,
  summary: Text,
  warnings: List<Warning>,
}

// No omitted word is new or due, and each review has a due word to bring it.
spec fn leaves_out(course: [Week], omitted: Set<Text>) -> Bool {
  every week in course {
    (every lesson in week.lessons {
      every word in lesson.new_words { not omitted.has(word) }
    })
      and every review in week.reviews {
        review.due.size > 0 and every word in review.due { not omitted.has(word) }
      }
  }
}

// Each group under a stem or in a review has the rank and the draw count that the ranking gives it.
spec fn agrees_with(course: [Week], ranked: [Group]) -> Bool {
  every week in course {
    (every lesson in week.lessons {
      every extension in lesson.stem.extensions {
        ranked.get(extension.rank - 1) == extension.group.value
      }
    }) and every review in week.reviews { ranked.get(review.rank - 1) == review.group }
  }
}

// Returns a book for each player, in the same order.
pub fn for_team(
  team: [Enrollment],
  list: WordList,
  bag: TileSet,
  omitted: Set<Text>,
) -> List<Book> {
  claim result.size == team.size
  claim if ranking.rank(list, bag, 7) returns ranked and stems.find(ranked) returns all_stems {
    stems.are_all(all_stems, list, bag) and every at, book in result {
      book.player == team[at].player.name
        and weeks.is_course(
          book.course,
          list,
          all_stems,
          team[at].player.omitting(omitted).known,
          ranked,
          team[at].player.omitting(omitted).history,
          team[at].schedule,
        )
    }
  }

  claim every book in result { leaves_out(book.course, omitted) }
  claim every book in result { is_warned_of(book.course, omitted, book.warnings) }

  // The ranking is made from the whole list, whatever is omitted.
  claim if ranking.rank(list, bag, 7) returns ranked {
    every book in result { agrees_with(book.course, ranked) }
  }

  claim if draws.of_size(bag, 7) returns all_handfuls {
    every book in result {
      if sheets.lay_out(book.player, book.course, list, omitted, all_handfuls) returns pages {
        book.sheets == pages
      }
    }
  }

  ranked = ranking.rank(list, bag, stems.word_length)
  all_stems = stems.find(ranked)
  all_handfuls = draws.of_size(bag, stems.word_length)
  var books = List<Book>()
  for position, enrollment in team {
    invariant books.size == position
    invariant every at, book in books {
      book.player == team[at].player.name
        and weeks.is_course(
          book.course,
          list,
          all_stems,
          team[at].player.omitting(omitted).known,
          ranked,
          team[at].player.omitting(omitted).history,
          team[at].schedule,
        )
    }

    // Without this, the proof takes a long search.
    invariant every book in books {
      if sheets.lay_out(book.player, book.course, list, omitted, all_handfuls) returns pages {
        book.sheets == pages
      }
    }

    player = enrollment.player.omitting(omitted)
    schedule = enrollment.schedule
    backlog = Backlog.new(ranked, player.history)
    course = weeks.plan(list, all_stems, player.known, backlog, schedule)
    proof omitted_words_stay_out(course, ranked, all_stems, player, list, schedule, omitted)
    proof ranks_are_kept(course, ranked, all_stems, player, list, schedule)
    books.push(Book {
      player: player.name,
      course: proof_only(course),
      sheets: sheets.lay_out(player.name, course, list, omitted, all_handfuls),
      summary: summary.line(player.name, course, backlog, schedule),
      warnings: warnings.find(course, omitted),
    })
  }

  books
}

// However the stems were chosen, a course only shows real stems with listed words, and it never
// ends early while there's a word to learn.
pub proof fn no_player_is_short_changed(
  course: [Week],
  ranked: [Group],
  all_stems: [Stem],
  player: Player,
  list: WordList,
  bag: TileSet,
  schedule: Schedule,
  omitted: Set<Text>,
) {
  spec learner = player.omitting(omitted)

  require stems.are_all(all_stems, list, bag)
  require weeks.is_course(course, list, all_stems, learner.known, ranked, learner.history, schedule)

  spec taught = weeks.lessons_in(course)
  claim every lesson in taught { stems.is_stem(lesson.stem, list, bag) }
  claim every word in list.words {
    if word.char_list().size == 7
        and stems.can_be_drawn(word, bag)
        and not omitted.has(word)
        and lessons.is_new(word, player.known, taught) {
      taught.size == schedule.week_count * schedule.stems_per_week
    }
  } by {
    stems.word_has_a_stem(all_stems, list, bag, word)
  }
}

// Until a missed word has been right in three later weeks, four weeks never go by without it,
// unless it's omitted or the limit was reached in the fourth.
pub proof fn no_missed_word_is_dropped(
  course: [Week],
  ranked: [Group],
  all_stems: [Stem],
  enrollment: Enrollment,
  list: WordList,
  bag: TileSet,
  omitted: Set<Text>,
  word: Text,
  from: Int,
) {
  spec learner = enrollment.player.omitting(omitted)
  spec history = learner.history
  spec schedule = enrollment.schedule

  require ranking.is_ranking(ranked, list, bag, 7)
  require weeks.is_course(course, list, all_stems, learner.known, ranked, history, schedule)
  require list.words.has(word), word.char_list().size == 7, stems.can_be_drawn(word, bag)
  require not omitted.has(word), 0 <= from <= schedule.week_count - 4
  require lapses.is_to_come(
    word,
    weeks.history_after(enrollment.player.history, course[..min(from, course.size)]),
  )

  claim (any at, week in course { from <= at <= from + 3 and week.has_answer(word) })
    or (from + 3 < course.size and schedule.review_limit == course[from + 3].reviews.size)

  if any at, week in course { from <= at <= from + 3 and week.has_answer(word) } { return }
  start = min(from, course.size)
  end = min(from + 3, course.size)
  by_fourth_week = weeks.history_after(history, course[..end])
  histories_agree(enrollment.player.history, history, course[..start], word)
  is_still_to_come(
    word,
    weeks.history_after(enrollment.player.history, course[..start]),
    weeks.history_after(history, course[..start]),
  )
  history_has(history, course[..start])
  history_stays(history, course, word, start, end)
  is_still_to_come(word, weeks.history_after(history, course[..start]), by_fourth_week)

  position = ranked.find_where(group => group.words.has(word)) else return
  group = ranked[position]
  words.sorted_letters_are_the_alphagram(group.letters, word.char_list())

  // The course can't have ended, since the word still has a review to come.
  prove from + 3 < course.size
  week = course[from + 3]
  new_words = week.lessons.flat_map(lesson => lesson.new_words)

  // No word waits more than four weeks, so it's due, and only the limit can have kept it out.
  prove lapses.is_due(word, week.number, by_fourth_week)
  wanted = new_words + week.reviews.flat_map(review => review.due)
  answers_have_the_group(week, wanted, group, word, list, bag)
  prove every other in group.words { not new_words.has(other) }
  prove every review in week.reviews { not review.due.has(word) }
  prove every review in week.reviews { review.rank != position + 1 }
}
