// Finds the six-letter stems, and the seven-letter groups that each one makes with one more tile.
import ./ranking { Group }
import ./tiles { TileSet }
import ./words { WordList, is_full_answer }

const stem_length = 6
pub const word_length = stem_length + 1

// A tile that can be added to a stem. The group's rank is among all the seven-letter groups.
pub data Extension { tile: Char, rank: Int, group: Frozen<Group> }

// The letters are in alphabetical order and needn't spell a word. The likeliest extension is first.
pub data Stem { letters: List<Char>, extensions: List<Extension> }

// The extension's words are just the listed ones that the stem and its tile spell.
pub spec fn extends(list: WordList, stem: [Char], extension: Extension) -> Bool {
  is_permutation(stem + [extension.tile], extension.group.letters)
    and is_full_answer(list, extension.group.letters, extension.group.words)
}

// Returns every stem of a group that can be drawn, in alphabetical order.
pub fn find(list: WordList, bag: TileSet) -> List<Stem> {
  claim every stem in result {
    stem.letters.size == 6
      and every extension in stem.extensions { extends(list, stem.letters, extension) }
  }

  var by_letters = Map<List<Char>, List<Extension>>()
  for at, ranked in ranking.rank(list, bag, word_length) {
    if ranked.draws.is_zero() { continue }
    group = Frozen.of(ranked)
    for position, tile in group.letters {
      invariant every stem, extensions in by_letters {
        stem.size == 6 and every extension in extensions { extends(list, stem, extension) }
      }

      // Taking away either of two equal letters leaves the same stem.
      if position > 0 and group.letters[position - 1] == tile { continue }
      letters = group.letters[..position] + group.letters[position + 1..]
      prove is_permutation(letters + [tile], group.letters)
      by_letters.get_or_insert(letters, []).push(Extension { tile, rank: at + 1, group })
    }
  }

  var stems = by_letters.map((letters, extensions) => Stem { letters, extensions })
  stems.sort_with((a, b) => a.letters < b.letters)
  stems
}

pub fn Stem.words(self) -> List<Text> {
  claim every word: Text {
    result.has(word) == any extension in @extensions { extension.group.words.has(word) }
  }

  @extensions.flat_map(extension => extension.group.words)
}
