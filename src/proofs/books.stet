// What a player can count on from any course. The two promises come first, and then the lemmas.
part of books

// However the stems were chosen, a course only shows real stems with listed words, and it never
// ends early while there's a word to learn.
pub proof fn no_player_is_short_changed(
  course: [Week],
  syllabus: Syllabus,
  player: Player,
  schedule: Schedule,
) {
  require weeks.is_course(course, syllabus, player.omitting(syllabus.omitted), schedule)

  spec taught = weeks.lessons_in(course)
  claim every lesson in taught { stems.is_stem(lesson.stem, syllabus.list, syllabus.bag) }
  claim every word in syllabus.list.words {
    if word.char_list().size == 7
        and stems.can_be_drawn(word, syllabus.bag)
        and not syllabus.omitted.has(word)
        and lessons.is_new(word, player.known, taught) {
      taught.size == schedule.week_count * schedule.stems_per_week
    }
  } by {
    stems.word_has_a_stem(syllabus.stems, syllabus.list, syllabus.bag, word)
  }
}

// Until a missed word has been right in three later weeks, four weeks never go by without it,
// unless it's omitted or the limit was reached in the fourth.
pub proof fn no_missed_word_is_dropped(
  course: [Week],
  syllabus: Syllabus,
  enrollment: Enrollment,
  word: Text,
  from: Int,
) {
  spec learner = enrollment.player.omitting(syllabus.omitted)
  spec history = learner.history
  spec schedule = enrollment.schedule

  require weeks.is_course(course, syllabus, learner, schedule)
  require syllabus.list.words.has(word),
    word.char_list().size == 7,
    stems.can_be_drawn(word, syllabus.bag)
  require not syllabus.omitted.has(word), 0 <= from <= schedule.week_count - 4
  require lapses.is_to_come(
    word,
    weeks.history_after(enrollment.player.history, course[..min(from, course.size)]),
  )

  claim (any at, week in course { from <= at <= from + 3 and week.has_answer(word) })
    or (from + 3 < course.size and schedule.review_limit == course[from + 3].reviews.size)

  if any at, week in course { from <= at <= from + 3 and week.has_answer(word) } { return }
  start = min(from, course.size)
  end = min(from + 3, course.size)
  by_fourth_week = weeks.history_after(history, course[..end])
  histories_agree(enrollment.player.history, history, course[..start], word)
  is_still_to_come(
    word,
    weeks.history_after(enrollment.player.history, course[..start]),
    weeks.history_after(history, course[..start]),
  )
  history_has(history, course[..start])
  history_stays(history, course, word, start, end)
  is_still_to_come(word, weeks.history_after(history, course[..start]), by_fourth_week)

  position = syllabus.ranked.find_where(group => group.words.has(word)) else return
  group = syllabus.ranked[position]
  words.sorted_letters_are_the_alphagram(group.letters, word.char_list())

  // The course can't have ended, since the word still has a review to come.
  prove from + 3 < course.size
  week = course[from + 3]
  new_words = week.lessons.flat_map(lesson => lesson.new_words)

  // No word waits more than four weeks, so it's due, and only the limit can have kept it out.
  prove lapses.is_due(word, week.number, by_fourth_week)
  wanted = new_words + week.reviews.flat_map(review => review.due)
  answers_have_the_group(week, wanted, group, word, syllabus.list, syllabus.bag)
  prove every other in group.words { not new_words.has(other) }
  prove every review in week.reviews { not review.due.has(word) }
  prove every review in week.reviews { review.rank != position + 1 }
}

// The result is the player's own, or a right for a word that one of the weeks has as an answer.
spec fn is_counted(marked: Result, history: [Result], course: [Week]) -> Bool {
  history.has(marked)
    or (marked.outcome == :right
      and any week in course { week.number == marked.week and week.has_answer(marked.word) })
}

proof fn history_has(history: [Result], course: [Week]) {
  decreases course.size
  claim every marked in weeks.history_after(history, course) { is_counted(marked, history, course) }

  if course.size > 0 { history_has(history, course[..course.size - 1]) }
}

// Weeks that don't have a word as an answer leave its results as they were.
proof fn history_stays(history: [Result], course: [Week], word: Text, from: Int, to: Int) {
  require 0 <= from <= to <= course.size
  require every at in from..to { not course[at].has_answer(word) }
  decreases to
  claim every marked: Result {
    if marked.word == word {
      weeks.history_after(history, course[..to]).has(marked)
        == weeks.history_after(history, course[..from]).has(marked)
    }
  }

  if from < to { history_stays(history, course, word, from, to - 1) }
}

// Leaving out other words' results leaves a word's history as it was.
proof fn histories_agree(history: [Result], kept: [Result], course: [Week], word: Text) {
  require every marked: Result {
    if marked.word == word { kept.has(marked) == history.has(marked) }
  }

  decreases course.size
  claim every marked: Result {
    if marked.word == word {
      weeks.history_after(kept, course).has(marked)
        == weeks.history_after(history, course).has(marked)
    }
  }

  if course.size > 0 {
    histories_agree(history, kept, course[..course.size - 1], word)
  }
}

proof fn is_still_to_come(word: Text, before: [Result], after: [Result]) {
  require every marked: Result {
    if marked.word == word { after.has(marked) == before.has(marked) }
  }

  claim if lapses.is_to_come(word, before) { lapses.is_to_come(word, after) }
  claim every week: Int {
    if lapses.is_to_come(word, before) and (every marked in before { marked.week + 4 <= week }) {
      lapses.is_due(word, week, after)
    }
  }
}

// A quiz that's set for one of a group's words has all of them as answers.
proof fn answers_have_the_group(
  week: Week,
  wanted: [Text],
  group: Group,
  word: Text,
  list: WordList,
  bag: TileSet,
) {
  require quiz.asks_for(week.questions, wanted, list)
  require ranking.is_exact(group, list, bag), group.words.has(word), not week.has_answer(word)
  claim every other in group.words { not wanted.has(other) } by {
    if week.questions.first_where(question => is_permutation(other.char_list(), question.letters))
        is some(question) {
      prove is_permutation(other.char_list(), group.letters)
      prove is_permutation(word.char_list(), question.letters)
    }
  }
}

// The run's own answer sheets add no miss, so a word with no results is never due.
proof fn omitted_words_stay_out(
  course: [Week],
  syllabus: Syllabus,
  player: Player,
  schedule: Schedule,
) {
  require weeks.is_course(course, syllabus, player, schedule)
  require every word in syllabus.omitted { player.known.has(word) }
  require every marked in player.history { not syllabus.omitted.has(marked.word) }
  claim leaves_out(course, syllabus.omitted)

  prove every at, week in course {
    every review in week.reviews {
      review.due.size > 0 and every word in review.due { not syllabus.omitted.has(word) }
    }
  } by {
    history_has(player.history, course[..at])
  }
}

proof fn ranks_are_kept(course: [Week], syllabus: Syllabus, player: Player, schedule: Schedule) {
  require weeks.is_course(course, syllabus, player, schedule)
  claim agrees_with(course, syllabus.ranked)
}
