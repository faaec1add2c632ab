// Sets the questions that test a week's new words.
import random
import ./words { WordList, alphagram }

// The answers include words that the player already knew.
pub data Question { letters: List<Char>, answers: List<Text> }

// Returns a question for each group that has a new word. They're shuffled, or their order would
// give the stems away. The same seed gives the same order.
pub fn set(list: WordList, new_words: [Text], seed: Int) -> List<Question> {
  var racks = Set.of(new_words.map(word => alphagram(word.char_list()))).keys()
  var rng = random.new(seed)
  rng.shuffle(edit racks)
  racks.map(letters => Question { letters, answers: list.anagrams(letters) })
}
