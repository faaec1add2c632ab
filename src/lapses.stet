// Works out when each word that a player has missed is due again.
import ./results { Result, WeekNumber }

// How many weeks a word waits after a miss, after one right, and after two.
const waits = [1, 2, 4]

pub spec fn was_missed(word: Text, history: [Result]) -> Bool {
  any miss in history { miss.word == word and miss.outcome == :missed }
}

pub spec fn missed_before(word: Text, week: Int, history: [Result]) -> Bool {
  every miss in history {
    if miss.word == word and miss.outcome == :missed { miss.week < week }
  }
}

// The word was right in that week, which is later than every miss.
pub spec fn counts_as_right(word: Text, week: Int, history: [Result]) -> Bool {
  missed_before(word, week, history) and any marked in history {
    marked.word == word and marked.outcome == :right and marked.week == week
  }
}

// The word was missed, and hasn't been right in three weeks since.
pub spec fn is_to_come(word: Text, history: [Result]) -> Bool {
  was_missed(word, history) and not any a: Int, b: Int, c: Int {
    a < b < c
      and counts_as_right(word, a, history)
      and counts_as_right(word, b, history)
      and counts_as_right(word, c, history)
  }
}

// It's at least a week after the word's miss, two after a right, and four after a second right.
pub spec fn is_due(word: Text, week: Int, history: [Result]) -> Bool {
  is_to_come(word, history)
    and missed_before(word, week, history)
    and (every a: Int {
      if counts_as_right(word, a, history) { week >= a + 2 }
    })
    and every a: Int, b: Int {
      if a < b and counts_as_right(word, a, history) and counts_as_right(word, b, history) {
        week >= b + 4
      }
    }
}

pub spec fn all_right(words: [Text], week: WeekNumber) -> List<Result> {
  words.map(word => Result { week, outcome: :right, word })
}

// A word's latest miss, and the later weeks in which it was right.
data Lapse { missed: WeekNumber, right: List<WeekNumber> }

spec fn was_missed_in(word: Text, week: Int, history: [Result]) -> Bool {
  any miss in history {
    miss.word == word and miss.outcome == :missed and miss.week == week
  }
}

spec fn is_sound(lapse: Lapse, word: Text, history: [Result]) -> Bool {
  was_missed_in(word, lapse.missed, history)
    and missed_before(word, lapse.missed + 1, history)
    and lapse.right.all_distinct(week => week)
    and every week in lapse.right { counts_as_right(word, week, history) }
}

spec fn has_all(lapse: Lapse, word: Text, history: [Result]) -> Bool {
  every marked in history {
    if marked.word == word and marked.week > lapse.missed { lapse.right.has(marked.week) }
  }
}

// Only claims need `history`, which has all the results that have been counted.
pub type Lapses { by_word: Map<Text, Lapse>, pub readonly history: ProofOnly<List<Result>> }
  claim every miss in @history { miss.outcome == :right or @by_word.has(miss.word) }
  claim every word, lapse in @by_word {
    is_sound(lapse, word, @history) and has_all(lapse, word, @history)
  }

pub fn Lapses.new(history: [Result]) -> Lapses {
  claim result.history == history

  var by_word = Map<Text, Lapse>()
  for at, miss in history {
    invariant every done in history[..at] {
      done.outcome == :right
        or by_word.get(done.word) is some(latest) and done.week <= latest.missed
    }

    invariant every word, latest in by_word {
      latest.right.size == 0 and was_missed_in(word, latest.missed, history)
    }

    if miss.outcome != :missed { continue }
    edit lapse = by_word.get_or_insert(miss.word, Lapse { missed: miss.week, right: [] })
    lapse.missed = max(lapse.missed, miss.week)
  }

  // Whatever comes after the latest miss is a right.
  for at, marked in history {
    invariant every miss in history { miss.outcome == :right or by_word.has(miss.word) }
    invariant every word, found in by_word {
      is_sound(found, word, history) and has_all(found, word, history[..at])
    }

    if edit by_word.get(marked.word) is some(lapse) and marked.week > lapse.missed {
      lapse.right.push_unique(marked.week)
    }
  }

  Lapses { by_word, history: proof_only(history) }
}

pub fn Lapses.is_empty(self) -> Bool {
  claim if result {
    every marked in @history { marked.outcome == :right }
  }

  @by_word.is_empty()
}

// Returns the week from which the word is due, or none if it has no review to come. That may be too
// large for an Int.
pub fn Lapses.due_week(self, word: Text) -> i128? {
  claim (result is not none) == is_to_come(word, @history)
  claim if result is some(due) {
    every week: Int { is_due(word, week, @history) == (week >= due) }
  }

  lapse = try @by_word.get(word)
  wait = try waits.get(lapse.right.size)
  i128(lapse.right.max() else lapse.missed) + wait
}

pub fn Lapses.count_as_right(edit self, words: [Text], week: WeekNumber) {
  claim @history == old @history + all_right(words, week)

  spec before = @history
  spec after = @history + all_right(words, week)
  prove every word, found in @by_word { is_sound(found, word, after) }
  for at, word in words {
    invariant @history == before
    invariant every miss in before { miss.outcome == :right or @by_word.has(miss.word) }
    invariant every other, found in @by_word {
      is_sound(found, other, after)
        and has_all(found, other, before)
        and (not words[..at].has(other) or week <= found.missed or found.right.has(week))
    }

    prove after[before.size + at] == Result { week, outcome: :right, word }
    if edit @by_word.get(word) is some(lapse) and week > lapse.missed {
      lapse.right.push_unique(week)
    }
  }

  @history = proof_only(@history + all_right(words, week))
}
