// What holds while the ranked groups are filed under their stems.
part of stems

// The extensions are ranked groups that take one more tile, in the order of their ranks.
spec fn is_filed(letters: [Char], extensions: [Extension], groups: [Group]) -> Bool {
  letters.size == 6
    and letters.is_sorted()
    and extensions.size > 0
    and (every extension in extensions {
      1 <= extension.rank <= groups.size
        and identical(extension.group.value, groups[extension.rank - 1])
        and extension.group.draws.value() > 0
        and is_permutation(letters + [extension.tile], extension.group.letters)
    })
    and every j in 0..extensions.size {
      every i in 0..j { extensions[i].rank < extensions[j].rank }
    }
}

spec fn has_rank(by_letters: Map<List<Char>, List<Extension>>, letters: [Char], rank: Int) -> Bool {
  by_letters.get(letters) is some(extensions)
    and any extension in extensions { extension.rank == rank }
}

// Each of the first `count` groups that can be drawn is under all of its stems.
spec fn are_filed(
  by_letters: Map<List<Char>, List<Extension>>,
  groups: [Group],
  count: Int,
) -> Bool {
  every at, group in groups {
    if at < count and group.draws.value() > 0 {
      every position in 0..group.letters.size {
        has_rank(by_letters, group.letters.without(position), at + 1)
      }
    }
  }
}

proof fn filed_groups_cover(
  stems: [Stem],
  by_letters: Map<List<Char>, List<Extension>>,
  groups: [Group],
  list: WordList,
  bag: TileSet,
) {
  require every group in groups { ranking.is_exact(group, list, bag) }
  require every word in list.words {
    if word.char_list().size == 7 {
      any group in groups { group.words.has(word) }
    }
  }

  require are_filed(by_letters, groups, groups.size)
  require every letters, extensions in by_letters {
    is_filed(letters, extensions, groups) and any stem in stems {
      stem.letters == letters and identical(stem.extensions, extensions)
    }
  }

  claim cover(stems, list, bag)

  prove every word in list.words {
    letters = alphagram(word.char_list())
    if letters.size == 7 and can_be_drawn(word, bag) {
      every position in 0..7 { has_word_under(stems, letters.without(position), word) }
    }
  } by {
    if groups.find_where(group => group.words.has(word)) is some(at) {
      words.sorted_letters_are_the_alphagram(groups[at].letters, word.char_list())
      prove groups[at].letters == alphagram(word.char_list())
      if groups[at].letters.size == 7 and groups[at].draws.value() > 0 {
        prove every position in 0..7 {
          has_word_under(stems, groups[at].letters.without(position), word)
        } by {
          prove has_rank(by_letters, groups[at].letters.without(position), at + 1)
          if by_letters.get(groups[at].letters.without(position)) is some(extensions) {
            prove any extension in extensions { extension.group.words.has(word) }
          }
        }
      }
    }
  }
}

proof fn rest_is_the_stem(letters: [Char], position: Int, stem: [Char]) {
  require 0 <= position < letters.size, letters.is_sorted(), stem.is_sorted()
  require is_permutation(stem + [letters[position]], letters)
  claim letters.without(position) == stem

  rest = letters.without(position)
  permutation_sorted(rest, stem, (a, b) => a < b)
}
