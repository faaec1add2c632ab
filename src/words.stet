// The accepted words, grouped into anagrams.
import ./entries { Entry }
import ./tiles { TileSet }

pub type WordList { pub readonly words: Set<Text>, by_alphagram: Map<List<Char>, List<Text>> }

// Returns the letters in alphabetical order, which is the same for a word and all its anagrams.
pub fn alphagram(letters: [Char]) -> List<Char> { letters.sorted() }

// Reads a word from each line. A word that's listed twice counts once.
pub fn WordList.parse(file: Str, bag: TileSet) -> WordList {
  var list = WordList { words: Set(), by_alphagram: Map() }
  for entry in entries.read(file) {
    check_word(entry, bag)
    list.add(entry.text)
  }

  list
}

fn check_word(entry: Entry, bag: TileSet) {
  for letter in entry.word().chars {
    if not bag.has_letter(letter) {
      fail entry.problem("{entry.text} has {letter}, which isn't a letter in the tile set")
    }
  }
}

fn WordList.add(edit self, word: Str) {
  if @words.has(word) { return }
  @words.add(word)
  @by_alphagram.get_or_insert(alphagram(word.char_list()), []).push(word)
}

// Returns the words that use exactly these letters, in alphabetical order.
pub fn WordList.anagrams(self, letters: [Char]) -> List<Text> {
  group = @by_alphagram.get(alphagram(letters)) else return []
  group.sorted()
}

// Returns one alphagram for each group of anagrams with this many letters.
pub fn WordList.alphagrams(self, length: Int) -> List<List<Char>> {
  @by_alphagram.keys().filter(letters => letters.size == length)
}
