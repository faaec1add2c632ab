// Chooses the groups that bring a player's missed words back.
import ./lapses { Lapses, is_due, is_to_come }
import ./ranking { Group }
import ./results { Result, WeekNumber }

// `due` has those of the group's words that are due.
pub data Review { rank: Int, group: Group, due: List<Text> }

// One week's reviews, by rank, and the number of groups that the limit kept out.
pub data Choice { reviews: List<Review>, waiting: Int }

// The group can be drawn and has a due word, and the week's quiz doesn't ask it for a new word.
pub spec fn needs_review(group: Group, week: Int, new_words: [Text], history: [Result]) -> Bool {
  group.draws.value() > 0
    and (any word in group.words { is_due(word, week, history) })
    and every word in group.words { not new_words.has(word) }
}

// The review is of a ranked group that needs one, and says which of its words are due.
spec fn is_called_for(
  review: Review,
  ranked: [Group],
  week: Int,
  new_words: [Text],
  history: [Result],
) -> Bool {
  1 <= review.rank <= ranked.size
    and identical(review.group, ranked[review.rank - 1])
    and needs_review(review.group, week, new_words, history)
    and every word: Text {
      review.due.has(word) == (review.group.words.has(word) and is_due(word, week, history))
    }
}

// The reviews are of the best ranked groups that need one, and only the limit leaves any out.
pub spec fn are_chosen(
  reviews: [Review],
  ranked: [Group],
  week: Int,
  new_words: [Text],
  limit: Int?,
  history: [Result],
) -> Bool {
  reviews.strictly_sorted((a, b) => a.rank < b.rank)
    and reviews.size <= (limit else reviews.size)
    and (every review in reviews { is_called_for(review, ranked, week, new_words, history) })
    and every at, group in ranked {
      if needs_review(group, week, new_words, history) {
        (any review in reviews { review.rank == at + 1 })
          or (limit == reviews.size and every review in reviews { review.rank <= at })
      }
    }
}

pub spec fn has_review_to_come(group: Group, history: [Result]) -> Bool {
  group.draws.value() > 0 and any word in group.words { is_to_come(word, history) }
}

// `positions` says where in the ranking to look for due words, so that no week reads all of it.
pub type Backlog {
  pub readonly ranked: [Group],
  pub readonly lapses: Lapses,
  positions: List<Size>,
}
  claim @positions.strictly_sorted((a, b) => a < b)
  claim every at in @positions { at < @ranked.size and @ranked[at].draws.value() > 0 }
  claim every at, group in @ranked {
    if has_review_to_come(group, @lapses.history) { @positions.has(at) }
  }

// `ranked` is the ranking of the seven-letter groups.
pub fn Backlog.new(ranked: [Group], history: [Result]) -> Backlog {
  claim identical(result.ranked, ranked) and result.lapses.history == history

  missed = Lapses.new(history)
  var positions = List<Size>()
  if missed.is_empty() { return Backlog { ranked, lapses: missed, positions } }
  for at, group in ranked {
    if not group.draws.is_zero() and group.words.any(word => missed.due_week(word) is not none) {
      positions.push(at)
    }
  }

  Backlog { ranked, lapses: missed, positions }
}

// Returns the first week in which a group is due, or none if there's no review to come.
pub fn Backlog.next_review(self) -> i128? {
  claim (result is not none) == any group in @ranked { has_review_to_come(group, @lapses.history) }

  var earliest: i128? = none
  for done, at in @positions {
    invariant (earliest is not none)
      == any earlier in @positions[..done] { has_review_to_come(@ranked[earlier], @lapses.history) }

    spec had_one = earliest is not none
    for position, word in @ranked[at].words {
      invariant (earliest is not none)
        == (had_one
          or any earlier in @ranked[at].words[..position] { is_to_come(earlier, @lapses.history) })

      due = @lapses.due_week(word) else continue
      earliest = min(due, earliest else due)
    }
  }

  earliest
}

pub fn Backlog.choose(self, week: WeekNumber, new_words: [Text], limit: Int?) -> Choice {
  proved require (limit else 1) >= 1
  claim are_chosen(result.reviews, @ranked, week, new_words, limit, @lapses.history)

  asked = Set.of(new_words)
  wanted = @positions.filter(at => {
    @ranked[at].words.any(word => @is_due(word, week))
      and not @ranked[at].words.any(word => asked.has(word))
  })

  prove wanted.strictly_sorted((a, b) => a < b)
  prove every at in wanted {
    at < @ranked.size and needs_review(@ranked[at], week, new_words, @lapses.history)
  }

  prove every at, group in @ranked {
    if needs_review(group, week, new_words, @lapses.history) { wanted.has(at) }
  }

  var reviews = List<Review>()
  for done, at in wanted.first_items(limit else wanted.size) {
    invariant reviews.size == done
    invariant every position, review in reviews {
      review.rank == wanted[position] + 1
        and is_called_for(review, @ranked, week, new_words, @lapses.history)
    }

    group = @ranked[at]
    reviews.push(Review {
      rank: at + 1,
      group,
      due: group.words.filter(word => @is_due(word, week)),
    })
  }

  prove reviews.strictly_sorted((a, b) => a.rank < b.rank)
  prove every position, review in reviews { review.rank == wanted[position] + 1 }
  prove every position, at in wanted {
    if position < reviews.size {
      reviews[position].rank == at + 1
    } else {
      limit == reviews.size and every review in reviews { review.rank <= at }
    }
  }

  Choice { reviews, waiting: wanted.size - reviews.size }
}

fn Backlog.is_due(self, word: Text, week: WeekNumber) -> Bool {
  claim result == is_due(word, week, @lapses.history)

  @lapses.due_week(word) is some(due) and due <= week
}

pub fn Backlog.count_as_right(edit self, words: [Text], week: WeekNumber) {
  claim identical(@ranked, old @ranked)
  claim @lapses.history == old @lapses.history + lapses.all_right(words, week)

  @lapses.count_as_right(words, week)
}
