// Tells the coach which answer sheets show a word that he omitted.
import ./results { WeekNumber }
import ./sheets
import ./weeks { Week }

// The omitted words that one week's answer sheet shows, in alphabetical order.
pub data Warning { week: WeekNumber, words: List<Text> }

// There's a warning for just those weeks whose answers have an omitted word, and it has just the
// omitted words among them.
pub spec fn is_warned_of(course: [Week], omitted: Set<Text>, warnings: [Warning]) -> Bool {
  (every week in course {
    every word in omitted {
      if week.has_answer(word) {
        any warning in warnings { warning.week == week.number and warning.words.has(word) }
      }
    }
  })
    and every warning in warnings {
      warning.words.size > 0 and warning.words.is_sorted() and any week in course {
        week.number == warning.week and every word: Text {
          warning.words.has(word) == (omitted.has(word) and week.has_answer(word))
        }
      }
    }
}

// An answer is complete, so it has any omitted anagrams of the words that are asked for.
pub fn find(course: [Week], omitted: Set<Text>) -> List<Warning> {
  claim is_warned_of(course, omitted, result)

  var warnings = List<Warning>()
  for at, week in course {
    invariant is_warned_of(course[..at], omitted, warnings)

    shown = week.questions.flat_map(question => question.answers.filter(word => omitted.has(word)))
    if not shown.is_empty() {
      warnings.push(Warning { week: week.number, words: shown.sorted() })
    }
  }

  warnings
}

pub fn Warning.message(self, player: Str) -> Text {
  "{player}/{sheets.file_name(@week, "answers")} shows omitted {@words.join(" ")}"
}
