// Divides a player's lessons into weeks, each with its reviews and its quiz.
import ./lapses
import ./lessons { Lesson }
import ./players { Player }
import ./quiz { Question }
import ./results { Result, WeekNumber }
import ./reviews { Backlog, Review }
import ./syllabus { Syllabus }

// A count or a limit. A week's own number is a `WeekNumber`.
pub type Positive = Int where it >= 1

// The last of these weeks still has a `WeekNumber`. A `Schedule` always obeys this, because a run
// that wouldn't is refused at one of two points: by its options, before any file is read, or by
// `start`, once a player's results show where their weeks begin.
pub fn can_be_numbered(first_week: i128, week_count: Positive) -> Bool {
  first_week <= Int.max_value() - (week_count - 1)
}

pub data Schedule {
  first_week: WeekNumber,
  week_count: Positive,
  stems_per_week: Positive,
  review_limit: Positive? = none,
} where can_be_numbered(first_week, week_count)

pub type BadStart = not_after(latest_result: WeekNumber) | too_large

// Returns the first of a player's weeks: the one that's wanted, or the one after their results.
pub fn start(wanted: WeekNumber?, week_count: Positive, history: [Result]) -> WeekNumber {
  claim if succeeds {
    every earlier in history { earlier.week < result }
  }

  claim if succeeds {
    if wanted is some(week) {
      result == week
    } else {
      result == 1 or any earlier in history { earlier.week == result - 1 }
    }
  }

  // It's only refused if a result isn't before it, or the weeks can't be numbered.
  claim fails
    == if wanted is some(week) {
      week + week_count - 1 > Int.max_value() or any earlier in history { earlier.week >= week }
    } else {
      any earlier in history { earlier.week + week_count > Int.max_value() }
    }

  latest: Int = history.map(earlier => earlier.week).max() else 0
  first_week = if wanted is some(week) { i128(week) } else { i128(latest) + 1 }
  if first_week <= latest { fail BadStart.not_after(latest) }
  if not can_be_numbered(first_week, week_count) { fail BadStart.too_large }
  WeekNumber(first_week)
}

// A week that has no lesson and no review has no questions, and gets no sheets. `waiting` counts
// the groups that the limit kept out of its reviews.
pub data Week {
  number: WeekNumber,
  lessons: List<Lesson>,
  reviews: List<Review>,
  waiting: Int,
  questions: List<Question>,
}

pub spec fn Week.has_answer(self, word: Text) -> Bool {
  any question in @questions { question.answers.has(word) }
}

pub spec fn lessons_in(course: [Week]) -> List<Lesson> { course.flat_map(week => week.lessons) }

// The player's results, and then every word on these weeks' answer sheets as right in its week.
pub spec fn history_after(history: [Result], course: [Week]) -> List<Result> {
  decreases course.size

  last = course.last() else return history
  history_after(history, course[..course.size - 1])
    + lapses.all_right(last.questions.flat_map(question => question.answers), last.number)
}

// The weeks are numbered in order. None is overfull, and no lesson comes after a short one.
spec fn keeps_to(course: [Week], schedule: Schedule) -> Bool {
  course.size <= schedule.week_count and every at, week in course {
    week.number == schedule.first_week + at
      and week.lessons.size <= schedule.stems_per_week
      and (at == 0
        or week.lessons.size == 0
        or course[at - 1].lessons.size == schedule.stems_per_week)
  }
}

// The week has the reviews that its history calls for, and its quiz asks for them and its new
// words.
spec fn is_set(week: Week, syllabus: Syllabus, limit: Int?, history: [Result]) -> Bool {
  new_words = week.lessons.flat_map(lesson => lesson.new_words)
  due = week.reviews.flat_map(review => review.due)
  reviews.are_chosen(week.reviews, syllabus.ranked, week.number, new_words, limit, history)
    and quiz.asks_for(week.questions, new_words + due, syllabus.list)
}

// Every rule for one player's weeks.
pub spec fn is_course(
  course: [Week],
  syllabus: Syllabus,
  player: Player,
  schedule: Schedule,
) -> Bool {
  taught = lessons_in(course)
  lessons.all_teach(taught, player.known)
    and lessons.are_best_first(taught, syllabus.stems, player.known)
    and keeps_to(course, schedule)
    and (every at, week in course {
      is_set(week, syllabus, schedule.review_limit, history_after(player.history, course[..at]))
    })
    and (taught.size == schedule.week_count * schedule.stems_per_week
      or every stem in syllabus.stems { lessons.is_spent(stem, player.known, taught) })
    and (course.size == schedule.week_count or every group in syllabus.ranked {
      not reviews.has_review_to_come(group, history_after(player.history, course))
    })
}

// Returns the schedule's weeks, or fewer if the player runs out of words to learn and to review.
pub fn plan(syllabus: Syllabus, player: Player, schedule: Schedule) -> List<Week> {
  claim is_course(result, syllabus, player, schedule)

  wanted = i128(schedule.week_count) * schedule.stems_per_week
  chosen = lessons.plan(syllabus.stems, player.known, Size(min(wanted, Size.largest())))

  var course = List<Week>(), taught = 0, backlog = Backlog.new(syllabus.ranked, player.history)
  while course.size < schedule.week_count {
    invariant 0 <= taught <= chosen.size and lessons_in(course) == chosen[..taught]
    invariant keeps_to(course, schedule)
    invariant taught == chosen.size or taught == course.size * schedule.stems_per_week
    invariant taught == chosen.size
      or every week in course { week.lessons.size == schedule.stems_per_week }
    invariant identical(backlog.ranked, syllabus.ranked)
    invariant backlog.lapses.history == history_after(player.history, course)
    invariant every at, week in course {
      is_set(week, syllabus, schedule.review_limit, history_after(player.history, course[..at]))
    }

    batch = chosen[taught..].first_items(schedule.stems_per_week)
    if batch.is_empty() and backlog.next_review() is none { break }

    number = schedule.first_week + course.size
    new_words = new_words_in(batch)
    choice = backlog.choose(number, new_words, schedule.review_limit)
    due = choice.reviews.flat_map(review => review.due)
    questions = quiz.set(syllabus.list, new_words + due, number)
    backlog.count_as_right(questions.flat_map(question => question.answers), number)
    course.push(Week {
      number,
      lessons: batch,
      reviews: choice.reviews,
      waiting: choice.waiting,
      questions,
    })

    taught += batch.size
  }

  course
}

fn new_words_in(batch: [Lesson]) -> List<Text> { batch.flat_map(lesson => lesson.new_words) }

pub fn Week.new_words(self) -> List<Text> {
  claim every word: Text {
    result.has(word) == any lesson in @lessons { lesson.new_words.has(word) }
  }

  new_words_in(@lessons)
}

pub fn Week.is_skipped(self) -> Bool { @questions.is_empty() }
