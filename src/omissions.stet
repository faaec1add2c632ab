// The words that the coach leaves out of the books, though they're good in play.
import ./entries { Entry }
import ./words { WordList }

// `unlisted` has the words in the file that aren't in the word list.
pub data Omissions { words: Set<Text>, unlisted: List<Entry> }

pub fn Omissions.parse(file: Str, list: WordList) -> Omissions {
  // The listed words that are in the file are omitted, and no others.
  claim if succeeds {
    every word: Text {
      result.words.has(word)
        == (list.words.has(word) and any entry in entries.read(file) { entry.text == word })
    }
  }

  var omissions = Omissions { words: Set(), unlisted: [] }
  for entry in entries.read(file) {
    if list.words.has(entry.word()) {
      omissions.words.add(entry.text)
    } else {
      omissions.unlisted.push(entry)
    }
  }

  omissions
}
