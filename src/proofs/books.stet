// What a course's own answer sheets add to a player's results.
part of books

// The result is the player's own, or a right for a word that one of the weeks asks for.
spec fn is_counted(marked: Result, own: [Result], course: [Week]) -> Bool {
  own.has(marked)
    or (marked.outcome == :right
      and any week in course { week.number == marked.week and asks_for(week, marked.word) })
}

proof fn history_has(own: [Result], course: [Week]) {
  decreases course.size
  claim every marked in weeks.history_after(own, course) { is_counted(marked, own, course) }

  if course.size > 0 { history_has(own, course[..course.size - 1]) }
}

// Weeks that don't ask for a word leave its results as they were.
proof fn history_stays(own: [Result], course: [Week], word: Text, from: Int, to: Int) {
  require 0 <= from <= to <= course.size
  require every at in from..to { not asks_for(course[at], word) }
  decreases to
  claim every marked: Result {
    if marked.word == word {
      weeks.history_after(own, course[..to]).has(marked)
        == weeks.history_after(own, course[..from]).has(marked)
    }
  }

  if from < to { history_stays(own, course, word, from, to - 1) }
}

proof fn is_still_to_come(word: Text, before: [Result], after: [Result]) {
  require every marked: Result {
    if marked.word == word { after.has(marked) == before.has(marked) }
  }

  claim if lapses.is_to_come(word, before) { lapses.is_to_come(word, after) }
  claim every week: Int {
    if lapses.is_to_come(word, before) and (every marked in before { marked.week + 4 <= week }) {
      lapses.is_due(word, week, after)
    }
  }
}

// A quiz that's set for one of a group's words asks for all of them.
proof fn asks_for_the_group(
  week: Week,
  wanted: [Text],
  group: Group,
  word: Text,
  list: WordList,
  bag: TileSet,
) {
  require quiz.asks_for(week.questions, wanted, list)
  require ranking.is_exact(group, list, bag), group.words.has(word), not asks_for(week, word)
  claim every other in group.words { not wanted.has(other) } by {
    if week.questions.first_where(question => is_permutation(other.char_list(), question.letters))
        is some(question) {
      prove is_permutation(other.char_list(), group.letters)
      prove is_permutation(word.char_list(), question.letters)
    }
  }
}
