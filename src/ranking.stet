// Orders groups of anagrams by their chance of being drawn, and words that ranking for the coach.
import big { Nat }
import unicode
import ./draws
import ./tiles { TileSet }
import ./words { WordList, alphagram, is_full_answer }

// A set of letters, the words that they spell, and how many handfuls of tiles give them.
pub data Group { letters: List<Char>, words: List<Text>, draws: Nat }

// The group's letters are in order and spell a word, and its words and its draw count are exact.
pub spec fn is_exact(group: Group, list: WordList, bag: TileSet) -> Bool {
  group.letters.is_sorted()
    and group.words.size > 0
    and is_full_answer(list, group.letters, group.words)
    and group.draws.value() == draws.handfuls(draws.laid_out(bag.piles), [], group.letters)
}

pub spec fn ranks_above(a: Group, b: Group) -> Bool {
  a.draws.value() > b.draws.value()
    or (a.draws.value() == b.draws.value() and a.letters < b.letters)
}

// The groups are exact, and in order. No word is left out, and no group is given twice.
pub spec fn is_ranking(groups: [Group], list: WordList, bag: TileSet, length: Int) -> Bool {
  (every group in groups { group.letters.size == length and is_exact(group, list, bag) })
    and (every j in 0..groups.size {
      every i in 0..j { ranks_above(groups[i], groups[j]) }
    })
    and (every word in list.words {
      if word.char_list().size == length {
        any group in groups { group.words.has(word) }
      }
    })
    and groups.all_distinct(group => group.letters)
}

// Returns the groups of one length, likeliest first. Those that can't be drawn come last.
pub fn rank(list: WordList, bag: TileSet, length: Int) -> List<Group> {
  claim is_ranking(result, list, bag, length)

  var groups = list.alphagrams(length).map(letters => {
    Group { letters, words: list.anagrams(letters), draws: draws.spelling(bag, letters) }
  })

  groups.sort_with((a, b) => a.draws.compare(b.draws) > 0)  // Ties stay in alphabetical order.
  groups
}

// Lists the `top` likeliest groups of one length, or all of them.
pub fn report(list: WordList, bag: TileSet, length: Int, top: Int?) -> Text {
  groups = rank(list, bag, length)
  if groups.is_empty() {
    return "The word list has no words of {length.with_noun("letter", "letters")}.\n"
  }

  all_handfuls = draws.of_size(bag, length)
  var rows: List<List<Text>> = [["Rank", "Letters", "Draws", "Chance", "Words"]]
  for at, group in groups.first_items(top else groups.size) {
    rows.push([
      "{at + 1}",
      Text.from_chars(group.letters),
      group.draws.decimal().with_commas(),
      describe_chance(group.draws, all_handfuls),
      group.words.join(" "),
    ])
  }

  unicode.format_table(rows, [:right, :left, :right])
}

// Returns a chance as people say it, such as "1 in 5,325", to the nearest whole number.
pub fn describe_chance(lucky_handfuls: Nat, all_handfuls: Nat) -> Text {
  n = one_in(lucky_handfuls, all_handfuls) else return "never"
  "1 in {n.decimal().with_commas()}"
}

// Returns the N of "1 in N", or none if there's no chance.
fn one_in(lucky_handfuls: Nat, all_handfuls: Nat) -> Nat? {
  spec lucky = lucky_handfuls.value()
  claim (result is none) == (lucky == 0)

  // N is within a half of the exact ratio, and a half is rounded up.
  claim if result is some(n) {
    -lucky < 2 * (n.value() * lucky - all_handfuls.value()) <= lucky
  }

  (try all_handfuls.add(lucky_handfuls.shr(1)).div_rem(lucky_handfuls)).quotient
}
