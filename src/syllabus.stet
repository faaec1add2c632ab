// What the whole team's books are made from, which is worked out once in a run.
import big { Nat }
import ./draws
import ./ranking { Group }
import ./stems { Stem, word_length }
import ./tiles { TileSet }
import ./words { WordList }

// `ranked` has the seven-letter groups, and `all_handfuls` is the number of seven-tile handfuls.
pub type Syllabus {
  pub readonly list: read WordList,
  pub readonly bag: read TileSet,
  pub readonly omitted: read Set<Text>,
  pub readonly ranked: List<Group>,
  pub readonly stems: List<Stem>,
  pub readonly all_handfuls: Nat,
}
  // The ranking and the stems are those of the whole list, whatever is omitted.
  claim ranking.is_ranking(@ranked, @list, @bag, 7)
  claim stems.are_all(@stems, @list, @bag)
  claim every stem in @stems {
    every extension in stem.extensions { @ranked.get(extension.rank - 1) == extension.group.value }
  }
  claim @all_handfuls.value() == draws.all_handfuls(@bag, 7)

pub fn Syllabus.new(list: WordList, bag: TileSet, omitted: Set<Text>) -> Syllabus {
  claim identical(result.list, list) and identical(result.bag, bag)
  claim identical(result.omitted, omitted)
  claim if ranking.rank(list, bag, 7) returns ranked { identical(result.ranked, ranked) }

  ranked = ranking.rank(list, bag, word_length)
  all_stems = stems.find(ranked)
  all_handfuls = draws.of_size(bag, word_length)
  Syllabus { list, bag, omitted, ranked, stems: all_stems, all_handfuls }
}

pub fn Syllabus.without_omitted(self, words: [Text]) -> List<Text> {
  words.filter(word => not @omitted.has(word))
}
