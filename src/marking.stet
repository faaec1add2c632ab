// Marks a sheet against the word list.
import printf
import ./papers { Attempt, Heading, Paper }
import ./results { Result }
import ./words { WordList }

// Both lists are in alphabetical order.
pub data Marks { results: List<Result>, not_accepted: List<Text> }

spec fn is_answer(word: Text, attempt: Attempt, list: WordList) -> Bool {
  list.words.has(word) and is_permutation(word.char_list(), attempt.letters)
}

pub fn mark(paper: Paper, list: WordList) -> Marks {
  // Any other letters were misread, and would lose the player a word or a whole question.
  proved require every attempt in paper.attempts { papers.could_be_asked(attempt.letters, list) }

  // Each of the quiz's words has exactly one result, and no other word has any.
  claim result.results.strictly_sorted((a, b) => a.word < b.word)
  claim every word: Text {
    (any marked in result.results { marked.word == word })
      == any attempt in paper.attempts { is_answer(word, attempt, list) }
  }

  // A word is right just when it's written under its own question.
  claim every marked in result.results {
    marked.week == paper.heading.week
      and (marked.outcome == :right) == any attempt in paper.attempts {
        is_answer(marked.word, attempt, list) and attempt.written.has(marked.word)
      }
  }

  claim result.not_accepted.strictly_sorted((a, b) => a < b)
  claim every word: Text {
    result.not_accepted.has(word) == any attempt in paper.attempts {
      attempt.written.has(word) and not is_answer(word, attempt, list)
    }
  }

  var asked = List<Text>(), right = Set<Text>(), not_accepted = List<Text>()
  for at, attempt in paper.attempts {
    invariant every word: Text {
      asked.has(word) == any done in paper.attempts[..at] { is_answer(word, done, list) }
    }

    invariant every word: Text {
      right.has(word) == any done in paper.attempts[..at] {
        is_answer(word, done, list) and done.written.has(word)
      }
    }

    invariant every word: Text {
      not_accepted.has(word) == any done in paper.attempts[..at] {
        done.written.has(word) and not is_answer(word, done, list)
      }
    }

    answers = list.anagrams(attempt.letters)
    asked.extend(answers)
    right.extend(answers.filter(word => attempt.written.has(word)))
    not_accepted.append(attempt.written.filter(word => not answers.has(word)))
  }

  Marks {
    results: sorted_once_each(asked).map(word => {
      Result {
        week: paper.heading.week,
        outcome: if right.has(word) { :right } else { :missed },
        word,
      }
    }),
    not_accepted: sorted_once_each(not_accepted),
  }
}

fn sorted_once_each(unsorted: [Text]) -> List<Text> {
  claim result.strictly_sorted((a, b) => a < b)
  claim every word: Text { result.has(word) == unsorted.has(word) }

  var sorted = unsorted.sorted()
  sorted.dedup()
  sorted
}

// The coach can add this to the player's file as it is.
pub fn Marks.report(self, heading: Heading) -> Text {
  score = @results.count(marked => marked.outcome == :right)
  var text = comment("Week {heading.week} for {heading.player}: {score} of {@results.size}")
  if not @not_accepted.is_empty() { text.add(comment("Not accepted: {@not_accepted.join(" ")}")) }
  for marked in @results { text.add("{marked.line()}\n") }
  text
}

// What a player typed mustn't be able to control the coach's terminal.
fn comment(text: Str) -> Text { "# {printf.replace_control_chars(text)}\n" }
