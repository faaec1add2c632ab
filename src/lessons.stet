// Chooses one player's stems, most useful first.
import big { Nat }
import ./stems { Stem }

// `new_words` are the stem's words that the player neither knew nor met in an earlier lesson.
pub data Lesson { stem: Stem, new_words: List<Text> }

// Neither the player's own list nor any of these lessons has the word.
pub spec fn is_new(word: Text, known: Set<Text>, earlier: [Lesson]) -> Bool {
  not known.has(word) and every lesson in earlier { not lesson.stem.words().has(word) }
}

// Each lesson has a new word, and calls a word new exactly when it is.
pub spec fn all_teach(lessons: [Lesson], known: Set<Text>) -> Bool {
  every at, lesson in lessons {
    lesson.new_words.size > 0
      and (every word in lesson.new_words {
        lesson.stem.words().has(word) and is_new(word, known, lessons[..at])
      })
      and every word in lesson.stem.words() {
        lesson.new_words.has(word) or not is_new(word, known, lessons[..at])
      }
  }
}

// What a stem would teach. `worth` is the sum of its new words' draw counts.
data Candidate { stem_index: Size, new_word_count: Size, worth: Nat }

// Returns `limit` lessons, or fewer if the player runs out of words to learn. Each has the stem
// that's worth most once the earlier ones have been learned.
pub fn plan(stems: [Stem], known: Set<Text>, limit: Size) -> List<Lesson> {
  claim all_teach(result, known)

  // The lessons only stop early if no stem has a new word left.
  claim result.size == limit or every stem in stems {
    every word in stem.words() { not is_new(word, known, result) }
  }

  var lessons = List<Lesson>(), familiar = copy known
  var queue = Heap.of(List.filled_by(stems.size, at => assess(stems, at, known)), is_better)

  // Learning only lowers a stem's worth, so a stale candidate is never further back in the queue
  // than it should be. It's enough to assess it again when it reaches the front.
  while lessons.size < limit {
    invariant lessons.size <= limit and all_teach(lessons, known)
    invariant every word: Text { familiar.has(word) == not is_new(word, known, lessons) }
    invariant every at, stem in stems {
      (any waiting in queue.items() { waiting.stem_index == at })
        or every word in stem.words() { familiar.has(word) }
    }

    candidate = queue.pop(is_better) else break
    stem = stems[candidate.stem_index]
    new_words = stem.words().filter(word => not familiar.has(word))
    if new_words.is_empty() { continue }
    if new_words.size < candidate.new_word_count {
      queue.push(assess(stems, candidate.stem_index, familiar), is_better)
      continue
    }

    familiar.extend(new_words)
    lessons.push(Lesson { stem, new_words })
  }

  lessons
}

fn assess(stems: [Stem], stem_index: Size, familiar: Set<Text>) -> Candidate {
  claim result.stem_index == stem_index

  var candidate = Candidate { stem_index, new_word_count: 0, worth: Nat.zero() }
  for extension in stems[stem_index].extensions {
    for word in extension.group.words {
      if familiar.has(word) { continue }
      candidate.new_word_count += 1
      candidate.worth = candidate.worth.add(extension.group.draws)
    }
  }

  candidate
}

// A tie goes to the stem with more new words, and then to the earlier stem.
fn is_better(a: Candidate, b: Candidate) -> Bool {
  order = a.worth.compare(b.worth)
  if order != 0 { return order > 0 }
  if a.new_word_count != b.new_word_count { return a.new_word_count > b.new_word_count }
  a.stem_index < b.stem_index
}
