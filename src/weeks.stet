// Divides a player's lessons into weeks, each with its quiz.
import ./lessons { Lesson }
import ./quiz { Question }
import ./results { Result }
import ./stems { Stem }
import ./words { WordList }

pub type Positive = Int where it >= 1

pub data Schedule { first_week: Positive, weeks: Positive, stems_per_week: Positive }
  where weeks - 1 <= Int.max_value() - first_week, "the last week's number is too large"

pub type BadStart = not_after(latest_result: Int) | too_large

// Returns the first of a player's weeks: the one that's wanted, or the one after their results.
pub fn start(wanted: Positive?, weeks: Positive, marked: [Result]) -> Positive {
  claim if succeeds {
    every earlier in marked { earlier.week < result }
  }

  claim if succeeds {
    if wanted is some(week) {
      result == week
    } else {
      result == 1 or any earlier in marked { earlier.week == result - 1 }
    }
  }

  // It's only refused if a result isn't before it, or the weeks can't be numbered.
  claim fails
    == if wanted is some(week) {
      week + weeks - 1 > Int.max_value() or any earlier in marked { earlier.week >= week }
    } else {
      any earlier in marked { earlier.week + weeks > Int.max_value() }
    }

  latest: Int = marked.map(earlier => earlier.week).max() else 0
  week_before = if wanted is some(week) { week - 1 } else { latest }
  if week_before < latest { fail BadStart.not_after(latest) }
  if weeks > Int.max_value() - week_before { fail BadStart.too_large }
  week_before + 1
}

pub data Week { number: Int, lessons: List<Lesson>, questions: List<Question> }

pub spec fn lessons_in(weeks: [Week]) -> List<Lesson> { weeks.flat_map(week => week.lessons) }

// The weeks are numbered in order. None is empty or overfull, and only the last may be short.
spec fn keep_to(weeks: [Week], schedule: Schedule) -> Bool {
  weeks.size <= schedule.weeks and every at, week in weeks {
    week.number == schedule.first_week + at
      and 1 <= week.lessons.size <= schedule.stems_per_week
      and (at == weeks.size - 1 or week.lessons.size == schedule.stems_per_week)
  }
}

// Every rule for one player's weeks.
pub spec fn is_course(
  weeks: [Week],
  list: WordList,
  stems: [Stem],
  known: Set<Text>,
  schedule: Schedule,
) -> Bool {
  taught = lessons_in(weeks)
  lessons.all_teach(taught, known)
    and lessons.are_best_first(taught, stems, known)
    and keep_to(weeks, schedule)
    and (every week in weeks {
      quiz.asks_for(week.questions, week.lessons.flat_map(lesson => lesson.new_words), list)
    })
    and (taught.size == schedule.weeks * schedule.stems_per_week
      or every stem in stems { lessons.is_spent(stem, known, taught) })
}

// Returns the schedule's weeks, or fewer if the player runs out of words to learn.
pub fn plan(list: WordList, stems: [Stem], known: Set<Text>, schedule: Schedule) -> List<Week> {
  proved require stems.strictly_sorted((a, b) => a.letters < b.letters)
  claim is_course(result, list, stems, known, schedule)

  wanted = i128(schedule.weeks) * schedule.stems_per_week
  chosen = lessons.plan(stems, known, Size(min(wanted, Size.largest())))

  var weeks = List<Week>()
  for batch in chosen.chunks(schedule.stems_per_week) {
    invariant lessons_in(weeks) + _rest.remaining().flat_map(later => later) == chosen
    invariant keep_to(weeks, schedule)
    invariant _rest.remaining().size == 0
      or lessons_in(weeks).size == weeks.size * schedule.stems_per_week
    invariant _rest.remaining().size == 0
      or every week in weeks { week.lessons.size == schedule.stems_per_week }
    invariant every week in weeks {
      quiz.asks_for(week.questions, week.lessons.flat_map(lesson => lesson.new_words), list)
    }

    number = schedule.first_week + weeks.size
    weeks.push(Week {
      number,
      lessons: batch,
      questions: quiz.set(list, new_words_in(batch), number),
    })
  }

  weeks
}

fn new_words_in(batch: [Lesson]) -> List<Text> { batch.flat_map(lesson => lesson.new_words) }

pub fn Week.new_words(self) -> List<Text> {
  claim every word: Text {
    result.has(word) == any lesson in @lessons { lesson.new_words.has(word) }
  }

  new_words_in(@lessons)
}
