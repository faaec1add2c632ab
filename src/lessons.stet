// Chooses one player's stems, most useful first.
part proofs/lessons

import big { Nat }
import ./stems { Extension, Stem }

// `new_words` are the stem's words that the player neither knew nor met in an earlier lesson.
pub data Lesson { stem: Stem, new_words: List<Text> }

// Neither the player's own list nor any of these lessons has the word.
pub spec fn is_new(word: Text, known: Set<Text>, earlier: [Lesson]) -> Bool {
  not known.has(word) and every lesson in earlier { not lesson.stem.words().has(word) }
}

// Each lesson has a new word, and calls a word new exactly when it is.
pub spec fn all_teach(lessons: [Lesson], known: Set<Text>) -> Bool {
  every at, lesson in lessons {
    lesson.new_words.size > 0
      and (every word in lesson.new_words {
        lesson.stem.words().has(word) and is_new(word, known, lessons[..at])
      })
      and every word in lesson.stem.words() {
        lesson.new_words.has(word) or not is_new(word, known, lessons[..at])
      }
  }
}

// How many new words the stem would teach after these lessons.
spec fn count_new(stem: Stem, known: Set<Text>, earlier: [Lesson]) -> Int {
  stem.extensions.sum(extension => new_in(extension, known, earlier))
}

// The sum of those words' draw counts.
spec fn worth(stem: Stem, known: Set<Text>, earlier: [Lesson]) -> Int {
  stem.extensions.sum(
    extension => new_in(extension, known, earlier) * extension.group.draws.value()
  )
}

spec fn new_in(extension: Extension, known: Set<Text>, earlier: [Lesson]) -> Int {
  extension.group.words.count(word => is_new(word, known, earlier))
}

// After these lessons, `a` is worth more than `b`. A tie goes to the stem with more new words, and
// then to the alphabetically earlier one.
spec fn beats(a: Stem, b: Stem, known: Set<Text>, earlier: [Lesson]) -> Bool {
  more_worth = worth(a, known, earlier) - worth(b, known, earlier)
  more_words = count_new(a, known, earlier) - count_new(b, known, earlier)
  if more_worth != 0 {
    more_worth > 0
  } else if more_words != 0 {
    more_words > 0
  } else {
    a.letters < b.letters
  }
}

// Each lesson has one of these stems, and none of the others would have been better in its place.
pub spec fn are_best_first(lessons: [Lesson], stems: [Stem], known: Set<Text>) -> Bool {
  every at, lesson in lessons {
    (any stem in stems { identical(stem, lesson.stem) })
      and every rival in stems { not beats(rival, lesson.stem, known, lessons[..at]) }
  }
}

// The stem has no new word after these lessons.
pub spec fn is_spent(stem: Stem, known: Set<Text>, earlier: [Lesson]) -> Bool {
  every extension in stem.extensions {
    every word in extension.group.words { not is_new(word, known, earlier) }
  }
}

// What a stem would teach. `worth` is the sum of its new words' draw counts.
data Candidate { stem_index: Size, new_word_count: Size, worth: Nat }

// Returns `limit` lessons, or fewer if the player runs out of words to learn. Each has the stem
// that's worth most once the earlier ones have been learned.
pub fn plan(stems: [Stem], known: Set<Text>, limit: Size) -> List<Lesson> {
  proved require stems.strictly_sorted((a, b) => a.letters < b.letters)
  claim all_teach(result, known)
  claim are_best_first(result, stems, known)
  claim result.size <= limit

  // The lessons only stop early if no stem has a new word left.
  claim result.size == limit or every stem in stems { is_spent(stem, known, result) }

  var lessons = List<Lesson>(), familiar = copy known
  candidates = List.filled_by(stems.size, at => assess(stems, at, known))
  proof better_is_an_order(candidates)
  var queue = Heap.of(candidates, is_better)

  // Learning only lowers a stem's worth, so a stale candidate is never further back in the queue
  // than it should be. It's enough to assess it again when it reaches the front.
  while lessons.size < limit {
    invariant lessons.size <= limit and all_teach(lessons, known)
    invariant every word: Text { familiar.has(word) == not is_new(word, known, lessons) }
    invariant every at, stem in stems {
      is_queued(at, queue.items()) or is_spent(stem, known, lessons)
    }

    invariant are_best_first(lessons, stems, known)
    invariant is_heap(queue.items(), is_better)
    invariant every waiting in queue.items() { is_no_less(waiting, stems, known, lessons) }

    spec waited = queue.items()
    proof better_is_an_order(waited)
    candidate = queue.pop(is_better) else break
    proof one_more_queued(waited, queue.items(), candidate)
    stem = stems[candidate.stem_index]
    new_words = stem.words().filter(word => not familiar.has(word))
    proof same_familiar_words(stem, familiar, known, lessons)
    proof filter_counts_new(stem.extensions, familiar)
    prove new_words.size == count_new(stem, known, lessons)
    prove if new_words.is_empty() { is_spent(stem, known, lessons) }
    if new_words.is_empty() { continue }
    if new_words.size < candidate.new_word_count {
      fresh = assess(stems, candidate.stem_index, familiar)
      proof better_is_an_order(queue.items() + [fresh])
      spec others = queue.items()
      spec added = fresh
      queue.push(fresh, is_better)
      proof one_more_queued(queue.items(), others, added)
      continue
    }

    proof front_is_best(candidate, waited, stems, known, lessons)
    spec earlier = lessons
    familiar.extend(new_words)
    lessons.push(Lesson { stem, new_words })
    prove is_spent(stem, known, lessons)
    proof one_more_lesson(lessons, earlier, queue.items(), stems, known)
  }

  lessons
}

fn assess(stems: [Stem], stem_index: Size, familiar: Set<Text>) -> Candidate {
  claim result.stem_index == stem_index
  claim result.new_word_count == count_new(stems[stem_index], familiar, [])
  claim result.worth.value() == worth(stems[stem_index], familiar, [])

  var candidate = Candidate { stem_index, new_word_count: 0, worth: Nat.zero() }
  for at, extension in stems[stem_index].extensions {
    invariant candidate.new_word_count
      == stems[stem_index].extensions[..at].sum(done => new_in(done, familiar, []))
    invariant candidate.worth.value() == stems[stem_index].extensions[..at].sum(
      done => new_in(done, familiar, []) * done.group.draws.value()
    )

    spec before = candidate
    for position, word in extension.group.words {
      invariant candidate.new_word_count - before.new_word_count
        == extension.group.words[..position].count(done => is_new(done, familiar, []))
      invariant candidate.worth.value() - before.worth.value()
        == (candidate.new_word_count - before.new_word_count) * extension.group.draws.value()

      if familiar.has(word) { continue }
      candidate.new_word_count += 1
      candidate.worth = candidate.worth.add(extension.group.draws)
    }
  }

  candidate
}

// A tie goes to the stem with more new words, and then to the earlier stem.
fn is_better(a: Candidate, b: Candidate) -> Bool {
  order = a.worth.compare(b.worth)
  if order != 0 { return order > 0 }
  if a.new_word_count != b.new_word_count { return a.new_word_count > b.new_word_count }
  a.stem_index < b.stem_index
}
