// Finds the six-letter stems, and the seven-letter groups that each one makes with one more tile.
part proofs/stems

import ./draws
import ./ranking { Group }
import ./tiles { TileSet }
import ./words { WordList, alphagram }

const stem_length = 6
pub const word_length = stem_length + 1

// A tile that can be added to a stem. The group's rank is among all the seven-letter groups.
pub data Extension { tile: Char, rank: Int, group: Frozen<Group> }

// The letters are in alphabetical order and needn't spell a word. The likeliest extension is first.
pub data Stem { letters: List<Char>, extensions: List<Extension> }

// The stem has six letters. Its groups take one more tile, can be drawn, and are there once each.
pub spec fn is_stem(stem: Stem, list: WordList, bag: TileSet) -> Bool {
  stem.letters.size == 6
    and stem.letters.is_sorted()
    and stem.extensions.size > 0
    and (every extension in stem.extensions {
      is_permutation(stem.letters + [extension.tile], extension.group.letters)
        and ranking.is_exact(extension.group, list, bag)
        and extension.group.draws.value() > 0
    })
    and every j in 0..stem.extensions.size {
      every i in 0..j {
        ranking.ranks_above(stem.extensions[i].group, stem.extensions[j].group)
      }
    }
}

pub spec fn can_be_drawn(word: Text, bag: TileSet) -> Bool {
  draws.handfuls(draws.laid_out(bag.piles), [], alphagram(word.char_list())) > 0
}

// Some stem has these letters, and has the word.
spec fn has_word_under(stems: [Stem], letters: [Char], word: Text) -> Bool {
  any stem in stems {
    stem.letters == letters and any extension in stem.extensions { extension.group.words.has(word) }
  }
}

// Take any letter from a seven-letter word that can be drawn, and the rest are a stem that has it.
spec fn cover(stems: [Stem], list: WordList, bag: TileSet) -> Bool {
  every word in list.words {
    letters = alphagram(word.char_list())
    if letters.size == 7 and can_be_drawn(word, bag) {
      every position in 0..7 { has_word_under(stems, letters.without(position), word) }
    }
  }
}

// These are all of the stems, once each, in alphabetical order.
pub spec fn are_all(stems: [Stem], list: WordList, bag: TileSet) -> Bool {
  (every stem in stems { is_stem(stem, list, bag) })
    and cover(stems, list, bag)
    and every j in 0..stems.size {
      every i in 0..j { stems[i].letters < stems[j].letters }
    }
}

// Returns every stem of a group that can be drawn, in alphabetical order. `groups` is the ranking
// of the seven-letter groups.
pub fn find(groups: [Group]) -> List<Stem> {
  proved require every group in groups { group.letters.size == 7 and group.letters.is_sorted() }
  claim every list: WordList, bag: TileSet {
    if ranking.is_ranking(groups, list, bag, 7) { are_all(result, list, bag) }
  }

  // A booklet gives a group the same rank as the ranking does.
  claim every stem in result {
    every extension in stem.extensions { groups.get(extension.rank - 1) == extension.group.value }
  }

  by_letters = file_under_stems(groups)
  var stems = by_letters.map((letters, extensions) => Stem { letters, extensions })
  prove stems.all_distinct(stem => stem.letters)
  prove is_strict_weak_order(stems, (a, b) => a.letters < b.letters)
  stems.sort_with((a, b) => a.letters < b.letters)
  prove every stem in stems { is_filed(stem.letters, stem.extensions, groups) }

  prove every list: WordList, bag: TileSet {
    if ranking.is_ranking(groups, list, bag, 7) { are_all(stems, list, bag) }
  } by {
    if ranking.is_ranking(groups, list, bag, 7) {
      filed_groups_cover(stems, by_letters, groups, list, bag)
    }
  }

  stems
}

pub proof fn word_has_a_stem(stems: [Stem], list: WordList, bag: TileSet, word: Text) {
  require are_all(stems, list, bag)
  require list.words.has(word), word.char_list().size == 7, can_be_drawn(word, bag)
  claim any stem in stems {
    any extension in stem.extensions { extension.group.words.has(word) }
  }
}

// A booklet never leaves a player thinking that a stem and a tile make no word, when they make one.
pub proof fn no_word_is_missing(
  stems: [Stem],
  list: WordList,
  bag: TileSet,
  stem: Stem,
  tile: Char,
  word: Text,
) {
  require are_all(stems, list, bag), stems.has(stem)
  require list.words.has(word), can_be_drawn(word, bag)
  require is_permutation(stem.letters + [tile], word.char_list())
  claim any extension in stem.extensions { extension.group.words.has(word) }

  letters = alphagram(word.char_list())
  position = letters.find(tile) else return
  rest_is_the_stem(letters, position, stem.letters)
  prove has_word_under(stems, stem.letters, word)
}

// Returns the groups that can be drawn, under each set of six letters that they have.
fn file_under_stems(groups: [Group]) -> Map<List<Char>, List<Extension>> {
  proved require every group in groups { group.letters.size == 7 and group.letters.is_sorted() }
  claim every letters, extensions in result { is_filed(letters, extensions, groups) }
  claim are_filed(result, groups, groups.size)

  var by_letters = Map<List<Char>, List<Extension>>()
  for at, ranked in groups {
    // No group so far has been left out.
    invariant are_filed(by_letters, groups, at)
    invariant every letters, extensions in by_letters {
      is_filed(letters, extensions, groups)
        and every extension in extensions { extension.rank <= at }
    }

    if ranked.draws.is_zero() { continue }
    group = Frozen.of(ranked)
    for position, tile in group.letters {
      invariant are_filed(by_letters, groups, at)
      invariant every earlier in 0..position {
        has_rank(by_letters, group.letters.without(earlier), at + 1)
      }

      invariant every letters, extensions in by_letters {
        is_filed(letters, extensions, groups) and every extension in extensions {
          extension.rank <= at
            or (extension.rank == at + 1
              and position > 0
              and extension.tile <= group.letters[position - 1])
        }
      }

      // Taking away either of two equal letters leaves the same stem.
      if position > 0 and group.letters[position - 1] == tile {
        prove group.letters.without(position) == group.letters.without(position - 1)
        continue
      }

      letters = group.letters[..position] + group.letters[position + 1..]
      prove letters.is_sorted()
      prove is_permutation(letters + [tile], group.letters)
      prove if by_letters.get(letters) is some(earlier) {
        every extension in earlier { extension.rank <= at }
      }

      by_letters.get_or_insert(letters, []).push(Extension { tile, rank: at + 1, group })
      prove has_rank(by_letters, letters, at + 1)
    }
  }

  by_letters
}

pub fn Stem.words(self) -> List<Text> {
  claim every word: Text {
    result.has(word) == any extension in @extensions { extension.group.words.has(word) }
  }

  @extensions.flat_map(extension => extension.group.words)
}
