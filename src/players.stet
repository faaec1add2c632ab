// A player's name, and the words that they already know.
import ./entries { Entry }
import ./words { WordList }

// `unlisted` has the lines of the player's file whose words aren't in the word list.
pub data Player { name: Text, known: Set<Text>, unlisted: List<Entry> }

pub fn Player.parse(file_name: Str, file: Str, list: WordList) -> Player {
  // The player knows the listed words that are in their file, and no others.
  claim if succeeds {
    every word: Text {
      result.known.has(word)
        == (list.words.has(word) and any entry in entries.read(file) { entry.text == word })
    }
  }

  var player = Player { name: name_from(file_name), known: Set(), unlisted: [] }
  for entry in entries.read(file) {
    word = entry.word()
    if list.words.has(word) { player.known.add(word) } else { player.unlisted.push(entry) }
  }

  player
}

// Drops the extension, unless that would leave nothing that can name a folder.
fn name_from(file_name: Str) -> Str {
  (name, some(ending)) = file_name.cut_last('.') else return file_name
  if is_extension(ending) and not name.trim_chars(".").is_empty() { name } else { file_name }
}

// What follows the dot in "Mr. Okon" or "Ada Jr." is part of the name.
fn is_extension(ending: Str) -> Bool {
  not ending.is_empty() and ending.bytes.all(byte => byte.is_letter() or byte.is_digit())
}
