// Sets the questions that test a week's new words.
import random
import ./words { WordList, alphagram, is_full_answer }

// The answers include words that the player already knew.
pub data Question { letters: List<Char>, answers: List<Text> }

// Returns a question for each group that has a new word. They're shuffled, or their order would
// give the stems away. The same seed gives the same order.
pub fn set(list: WordList, new_words: [Text], seed: Int) -> List<Question> {
  claim every question in result { is_full_answer(list, question.letters, question.answers) }

  // Every new word is asked for.
  claim every word in new_words {
    any question in result { is_permutation(word.char_list(), question.letters) }
  }

  alphagrams = new_words.map(word => alphagram(word.char_list()))
  var racks = Set.of(alphagrams).keys()
  var rng = random.new(seed)
  rng.shuffle(edit racks)
  prove every at, word in new_words {
    racks.has(alphagrams[at]) and is_permutation(word.char_list(), alphagrams[at])
  }

  racks.map(letters => Question { letters, answers: list.anagrams(letters) })
}
