// Divides a player's lessons into weeks, each with its quiz.
import ./lessons { Lesson }
import ./quiz { Question }
import ./stems { Stem }
import ./words { WordList, is_full_answer }

pub type Positive = Int where it >= 1

pub data Schedule { first_week: Positive, weeks: Positive, stems_per_week: Positive }
  where weeks - 1 <= Int.max_value() - first_week, "the last week's number is too large"

pub data Week { number: Int, lessons: List<Lesson>, questions: List<Question> }

// Returns the schedule's weeks, or fewer if the player runs out of words to learn.
pub fn plan(list: WordList, stems: [Stem], known: Set<Text>, schedule: Schedule) -> List<Week> {
  proved require stems.strictly_sorted((a, b) => a.letters < b.letters)
  claim lessons.all_teach(result.flat_map(week => week.lessons), known)
  claim every week in result {
    every question in week.questions { is_full_answer(list, question.letters, question.answers) }
  }

  claim every week in result {
    every word in week.new_words() {
      any question in week.questions { is_permutation(word.char_list(), question.letters) }
    }
  }

  wanted = i128(schedule.weeks) * schedule.stems_per_week
  chosen = lessons.plan(stems, known, Size(min(wanted, stems.size)))

  var weeks = List<Week>()
  for batch in chosen.chunks(schedule.stems_per_week) {
    invariant weeks.flat_map(week => week.lessons) + _rest.remaining().flat_map(later => later)
      == chosen

    number = schedule.first_week + weeks.size
    weeks.push(Week {
      number,
      lessons: batch,
      questions: quiz.set(list, new_words_in(batch), number),
    })
  }

  weeks
}

fn new_words_in(batch: [Lesson]) -> List<Text> { batch.flat_map(lesson => lesson.new_words) }

pub fn Week.new_words(self) -> List<Text> {
  claim every word: Text {
    result.has(word) == any lesson in @lessons { lesson.new_words.has(word) }
  }

  new_words_in(@lessons)
}
