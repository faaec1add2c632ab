// Why a queue of stale candidates still gives the best stem.
part of lessons

proof fn better_is_an_order(candidates: [Candidate]) {
  claim is_strict_weak_order(candidates, is_better)
}

spec fn is_queued(stem_index: Int, queue: [Candidate]) -> Bool {
  any waiting in queue { waiting.stem_index == stem_index }
}

proof fn one_more_queued(longer: [Candidate], shorter: [Candidate], added: Candidate) {
  require is_permutation(longer, shorter + [added])
  claim every at: Int {
    is_queued(at, longer) == (is_queued(at, shorter) or at == added.stem_index)
  }
}

// The candidate doesn't underrate its stem, and is exact unless one of its words has been learned.
spec fn is_no_less(
  candidate: Candidate,
  stems: [Stem],
  known: Set<Text>,
  earlier: [Lesson],
) -> Bool {
  stem = stems.get(candidate.stem_index) else return false
  count_new(stem, known, earlier) <= candidate.new_word_count
    and worth(stem, known, earlier) <= candidate.worth.value()
    and (count_new(stem, known, earlier) < candidate.new_word_count
      or worth(stem, known, earlier) == candidate.worth.value())
}

// Fewer new words never make a stem worth more, and its worth only falls if its count does.
proof fn fewer_new_words(
  extensions: [Extension],
  known: Set<Text>,
  earlier: [Lesson],
  now_known: Set<Text>,
  now: [Lesson],
) {
  require every word: Text {
    is_new(word, known, earlier) or not is_new(word, now_known, now)
  }

  decreases extensions.size

  spec lost_words = extensions.sum(extension => new_in(extension, known, earlier))
    - extensions.sum(extension => new_in(extension, now_known, now))
  spec lost_worth = extensions.sum(
    extension => new_in(extension, known, earlier) * extension.group.draws.value()
  ) - extensions.sum(extension => new_in(extension, now_known, now) * extension.group.draws.value())
  claim lost_words >= 0 and lost_worth >= 0 and (lost_words > 0 or lost_worth == 0)

  if extensions.last() is some(last) {
    fewer_new_words(extensions[..extensions.size - 1], known, earlier, now_known, now)
    prove new_in(last, now_known, now) <= new_in(last, known, earlier)
  }
}

proof fn same_familiar_words(stem: Stem, familiar: Set<Text>, known: Set<Text>, earlier: [Lesson]) {
  require every word: Text { familiar.has(word) == not is_new(word, known, earlier) }
  claim count_new(stem, familiar, []) == count_new(stem, known, earlier)
  claim worth(stem, familiar, []) == worth(stem, known, earlier)

  fewer_new_words(stem.extensions, familiar, [], known, earlier)
  fewer_new_words(stem.extensions, known, earlier, familiar, [])
}

proof fn filter_counts_new(extensions: [Extension], familiar: Set<Text>) {
  decreases extensions.size
  claim extensions
      .flat_map(extension => extension.group.words)
      .filter(word => not familiar.has(word)).size
    == extensions.sum(extension => new_in(extension, familiar, []))

  if extensions.size > 0 {
    filter_counts_new(extensions[..extensions.size - 1], familiar)
  }
}

// An exact candidate at the front of the queue beats those behind it, and the stems that have left
// it.
proof fn front_is_best(
  front: Candidate,
  queue: [Candidate],
  stems: [Stem],
  known: Set<Text>,
  earlier: [Lesson],
) {
  require stems.strictly_sorted((a, b) => a.letters < b.letters)
  require is_no_less(front, stems, known, earlier), is_minimum(front, queue, is_better)
  require count_new(stems[front.stem_index], known, earlier) >= max(front.new_word_count, 1)
  require every waiting in queue { is_no_less(waiting, stems, known, earlier) }
  require every at, stem in stems { is_queued(at, queue) or is_spent(stem, known, earlier) }

  claim every at, rival in stems { not beats(rival, stems[front.stem_index], known, earlier) } by {
    if queue.first_where(waiting => waiting.stem_index == at) is none {
      prove every extension in rival.extensions { new_in(extension, known, earlier) == 0 }
      prove count_new(rival, known, earlier) == 0 and worth(rival, known, earlier) == 0
    }
  }
}

proof fn one_more_lesson(
  lessons: [Lesson],
  earlier: [Lesson],
  queue: [Candidate],
  stems: [Stem],
  known: Set<Text>,
) {
  require lessons.size > 0, identical(earlier, lessons[..lessons.size - 1])
  require every waiting in queue { is_no_less(waiting, stems, known, earlier) }
  claim every stem in stems {
    if is_spent(stem, known, earlier) { is_spent(stem, known, lessons) }
  }

  claim every waiting in queue { is_no_less(waiting, stems, known, lessons) } by {
    fewer_new_words(stems[waiting.stem_index].extensions, known, earlier, known, lessons)
  }
}
