// Sets the questions that test a week's new words, and those that are due for review.
import random
import ./words { WordList, alphagram, is_full_answer }

// The answers include words that the player already knew.
pub data Question { letters: List<Char>, answers: List<Text> }

// Every answer is complete. Each wanted word is asked for by just one question, and nothing else
// is asked.
pub spec fn asks_for(questions: [Question], wanted: [Text], list: WordList) -> Bool {
  (every question in questions {
    is_full_answer(list, question.letters, question.answers)
      and question.letters.is_sorted()
      and any word in wanted { is_permutation(word.char_list(), question.letters) }
  })
    and questions.all_distinct(question => question.letters)
    and every word in wanted {
      any question in questions { is_permutation(word.char_list(), question.letters) }
    }
}

// Returns a question for each group that has a wanted word. They're shuffled, or their order
// would give the stems away. The same seed gives the same order.
pub fn set(list: WordList, wanted: [Text], seed: Int) -> List<Question> {
  claim asks_for(result, wanted, list)

  alphagrams = wanted.map(word => alphagram(word.char_list()))
  var racks = Set.of(alphagrams).keys()
  var rng = random.new(seed)
  rng.shuffle(edit racks)
  prove every at, word in wanted {
    racks.has(alphagrams[at]) and is_permutation(word.char_list(), alphagrams[at])
  }

  prove racks.all_distinct(letters => letters)
  prove every letters in racks { alphagrams.has(letters) }
  prove every letters in racks {
    letters.is_sorted() and any word in wanted { is_permutation(word.char_list(), letters) }
  }

  racks.map(letters => Question { letters, answers: list.anagrams(letters) })
}
