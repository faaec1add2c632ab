// The accepted words, grouped into anagrams.
import ./entries { Entry }
import ./tiles { TileSet }

pub type WordList { pub readonly words: Set<Text>, by_alphagram: Map<List<Char>, List<Text>> }
  // Every word is filed under its alphagram, and nothing else is.
  claim every word in @words {
    @by_alphagram.get(alphagram(word.char_list())) is some(group) and group.has(word)
  }
  claim every letters, group in @by_alphagram {
    every word in group { @words.has(word) and alphagram(word.char_list()) == letters }
  }
  // No group is empty, or has a word twice.
  claim every _, group in @by_alphagram { group.size > 0 and group.all_distinct(word => word) }

// The answers are all of the listed words that use exactly these letters, once each, and no others.
pub spec fn is_full_answer(list: WordList, letters: [Char], answers: [Text]) -> Bool {
  answers.all_distinct(word => word)
    and (every word in list.words {
      if is_permutation(word.char_list(), letters) { answers.has(word) }
    })
    and every word in answers {
      list.words.has(word) and is_permutation(word.char_list(), letters)
    }
}

// Returns the letters in alphabetical order, which is the same for a word and all its anagrams.
pub fn alphagram(letters: [Char]) -> List<Char> {
  claim is_permutation(result, letters) and result.is_sorted()

  letters.sorted()
}

proof fn anagrams_share_an_alphagram(a: [Char], b: [Char]) {
  claim (alphagram(a) == alphagram(b)) == is_permutation(a, b)
}

pub proof fn sorted_letters_are_the_alphagram(letters: [Char], word: [Char]) {
  claim if letters.is_sorted() and is_permutation(word, letters) { alphagram(word) == letters }
}

// Reads a word from each line. A word that's listed twice counts once.
pub fn WordList.parse(file: Str, bag: TileSet) -> WordList {
  claim if succeeds {
    every entry in entries.read(file) { result.words.has(entry.text) }
  }

  claim if succeeds {
    every word in result.words {
      any entry in entries.read(file) { entry.text == word }
    }
  }

  var list = WordList { words: Set(), by_alphagram: Map() }
  for entry in entries.read(file) {
    check_word(entry, bag)
    list.add(entry.text)
  }

  list
}

fn check_word(entry: Entry, bag: TileSet) {
  for letter in entry.word().chars {
    if not bag.has_letter(letter) {
      fail entry.problem("{entry.text} has {letter}, which isn't a letter in the tile set")
    }
  }
}

fn WordList.add(edit self, word: Str) {
  if @words.has(word) { return }
  @words.add(word)
  @by_alphagram.get_or_insert(alphagram(word.char_list()), []).push(word)
}

// Returns the words that use exactly these letters, in alphabetical order.
pub fn WordList.anagrams(self, letters: [Char]) -> List<Text> {
  claim is_full_answer(self, letters, result)

  prove every word in @words {
    (alphagram(word.char_list()) == alphagram(letters)) == is_permutation(word.char_list(), letters)
  } by {
    anagrams_share_an_alphagram(word.char_list(), letters)
  }

  group = @by_alphagram.get(alphagram(letters)) else return []
  group.sorted()
}

// Returns one alphagram for each group of anagrams with this many letters, in order.
pub fn WordList.alphagrams(self, length: Int) -> List<List<Char>> {
  claim every j in 0..result.size {
    every i in 0..j { result[i] < result[j] }
  }

  claim every letters in result {
    letters.size == length and any word in @words { alphagram(word.char_list()) == letters }
  }

  claim every word in @words {
    if word.char_list().size == length { result.has(alphagram(word.char_list())) }
  }

  prove every letters, group in @by_alphagram {
    @words.has(group[0]) and alphagram(group[0].char_list()) == letters
  }

  var found = @by_alphagram.keys().filter(letters => letters.size == length)
  prove found.all_distinct(letters => letters)
  prove is_strict_weak_order(found, (a, b) => a < b)
  found.sort_with((a, b) => a < b)
  prove found.all_distinct(letters => letters)
  prove every j in 0..found.size {
    every i in 0..j { not (found[j] < found[i]) }
  }

  prove every letters in found { @by_alphagram.has(letters) }
  found
}
