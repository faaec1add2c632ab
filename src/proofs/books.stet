// What a course's own answer sheets add to a player's results, and what omitting words changes.
part of books

// The result is the player's own, or a right for a word that one of the weeks has as an answer.
spec fn is_counted(marked: Result, history: [Result], course: [Week]) -> Bool {
  history.has(marked)
    or (marked.outcome == :right
      and any week in course { week.number == marked.week and week.has_answer(marked.word) })
}

proof fn history_has(history: [Result], course: [Week]) {
  decreases course.size
  claim every marked in weeks.history_after(history, course) { is_counted(marked, history, course) }

  if course.size > 0 { history_has(history, course[..course.size - 1]) }
}

// Weeks that don't have a word as an answer leave its results as they were.
proof fn history_stays(history: [Result], course: [Week], word: Text, from: Int, to: Int) {
  require 0 <= from <= to <= course.size
  require every at in from..to { not course[at].has_answer(word) }
  decreases to
  claim every marked: Result {
    if marked.word == word {
      weeks.history_after(history, course[..to]).has(marked)
        == weeks.history_after(history, course[..from]).has(marked)
    }
  }

  if from < to { history_stays(history, course, word, from, to - 1) }
}

// Leaving out other words' results leaves a word's history as it was.
proof fn histories_agree(history: [Result], kept: [Result], course: [Week], word: Text) {
  require every marked: Result {
    if marked.word == word { kept.has(marked) == history.has(marked) }
  }

  decreases course.size
  claim every marked: Result {
    if marked.word == word {
      weeks.history_after(kept, course).has(marked)
        == weeks.history_after(history, course).has(marked)
    }
  }

  if course.size > 0 {
    histories_agree(history, kept, course[..course.size - 1], word)
  }
}

proof fn is_still_to_come(word: Text, before: [Result], after: [Result]) {
  require every marked: Result {
    if marked.word == word { after.has(marked) == before.has(marked) }
  }

  claim if lapses.is_to_come(word, before) { lapses.is_to_come(word, after) }
  claim every week: Int {
    if lapses.is_to_come(word, before) and (every marked in before { marked.week + 4 <= week }) {
      lapses.is_due(word, week, after)
    }
  }
}

// A quiz that's set for one of a group's words has all of them as answers.
proof fn answers_have_the_group(
  week: Week,
  wanted: [Text],
  group: Group,
  word: Text,
  list: WordList,
  bag: TileSet,
) {
  require quiz.asks_for(week.questions, wanted, list)
  require ranking.is_exact(group, list, bag), group.words.has(word), not week.has_answer(word)
  claim every other in group.words { not wanted.has(other) } by {
    if week.questions.first_where(question => is_permutation(other.char_list(), question.letters))
        is some(question) {
      prove is_permutation(other.char_list(), group.letters)
      prove is_permutation(word.char_list(), question.letters)
    }
  }
}

// The run's own answer sheets add no miss, so a word with no results is never due.
proof fn omitted_words_stay_out(
  course: [Week],
  ranked: [Group],
  all_stems: [Stem],
  player: Player,
  list: WordList,
  schedule: Schedule,
  omitted: Set<Text>,
) {
  require weeks.is_course(course, list, all_stems, player.known, ranked, player.history, schedule)
  require every word in omitted { player.known.has(word) }
  require every marked in player.history { not omitted.has(marked.word) }
  claim leaves_out(course, omitted)

  prove every at, week in course {
    every review in week.reviews {
      review.due.size > 0 and every word in review.due { not omitted.has(word) }
    }
  } by {
    history_has(player.history, course[..at])
  }
}

proof fn ranks_are_kept(
  course: [Week],
  ranked: [Group],
  all_stems: [Stem],
  player: Player,
  list: WordList,
  schedule: Schedule,
) {
  require weeks.is_course(course, list, all_stems, player.known, ranked, player.history, schedule)
  require every stem in all_stems {
    every extension in stem.extensions { ranked.get(extension.rank - 1) == extension.group.value }
  }

  claim agrees_with(course, ranked)
}
