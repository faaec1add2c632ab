// A player's name, the words that they already know, and their results.
import ./entries { Entry }
import ./results { Result }
import ./words { WordList }

// `known` has the words that aren't new to the player, so it includes any that have a result.
// `history` has those results, and `unlisted` has the file's words that aren't in the word list.
pub data Player { name: Text, known: Set<Text>, history: List<Result>, unlisted: List<Entry> }

spec fn is_about(entry: Entry, word: Text) -> Bool {
  if Result.parse(entry.text) is some(marked) { marked.word == word } else { entry.text == word }
}

pub fn Player.parse(file_name: Str, file: Str, list: WordList) -> Player {
  // The player knows the listed words that are in their file, and no others.
  claim if succeeds {
    every word: Text {
      result.known.has(word)
        == (list.words.has(word) and any entry in entries.read(file) { is_about(entry, word) })
    }
  }

  // They have the file's results for listed words, and no others.
  claim if succeeds {
    every marked: Result {
      result.history.has(marked)
        == (list.words.has(marked.word)
          and any entry in entries.read(file) { Result.parse(entry.text) == marked })
    }
  }

  var player = Player { name: name_from(file_name), known: Set(), history: [], unlisted: [] }
  for entry in entries.read(file) {
    parsed = Result.parse(entry.text)
    word = if parsed is some(marked) { marked.word[..] } else { plain_word(entry) }
    if not list.words.has(word) {
      player.unlisted.push(Entry { line_number: entry.line_number, text: word })
      continue
    }

    player.known.add(word)
    if parsed is some(marked) { player.history.push(marked) }
  }

  player
}

// Returns the player as their books are planned: an omitted word isn't new, and has no results to
// bring it back.
pub fn Player.omitting(self, omitted: Set<Text>) -> Player {
  claim every word: Text {
    result.known.has(word) == (@known.has(word) or omitted.has(word))
  }

  claim every marked: Result {
    result.history.has(marked) == (@history.has(marked) and not omitted.has(marked.word))
  }

  Player {
    name: @name,
    known: @known.union(omitted),
    history: @history.filter(marked => not omitted.has(marked.word)),
    unlisted: @unlisted,
  }
}

fn plain_word(entry: Entry) -> Str {
  if results.looks_like_one(entry.text) {
    fail entry.problem("expected a result such as week 1 right RETAINS, or week 2 missed RETAINS")
  }

  entry.word()
}

// Drops the extension, unless that would leave nothing that can name a folder.
fn name_from(file_name: Str) -> Str {
  (name, some(ending)) = file_name.cut_last('.') else return file_name
  if is_extension(ending) and not name.trim_chars(".").is_empty() { name } else { file_name }
}

// What follows the dot in "Mr. Okon" or "Ada Jr." is part of the name.
fn is_extension(ending: Str) -> Bool {
  not ending.is_empty() and ending.bytes.all(byte => byte.is_letter() or byte.is_digit())
}
