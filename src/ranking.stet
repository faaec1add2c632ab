// Orders groups of anagrams by their chance of being drawn.
import big { Nat }
import ./draws
import ./tiles { TileSet }
import ./words { WordList }

// A set of letters, the words that they spell, and how many handfuls of tiles give them.
pub data Group { letters: List<Char>, words: List<Text>, draws: Nat }

// Returns the groups of one length, likeliest first. Those that can't be drawn come last.
pub fn rank(list: WordList, bag: TileSet, length: Int) -> List<Group> {
  var groups = list.alphagrams(length).map(letters => {
    Group { letters, words: list.anagrams(letters), draws: draws.spelling(bag, letters) }
  })

  groups.sort_with((a, b) => ranks_above(a, b))
  groups
}

fn ranks_above(a: Group, b: Group) -> Bool {
  order = a.draws.compare(b.draws)
  order > 0 or (order == 0 and a.letters < b.letters)
}

// Returns a chance as people say it, such as "1 in 5,325", to the nearest whole number.
pub fn describe_chance(lucky_handfuls: Nat, all_handfuls: Nat) -> Text {
  odds = all_handfuls.add(lucky_handfuls.shr(1)).div_rem(lucky_handfuls) else return "never"
  "1 in {odds.quotient.decimal().with_commas()}"
}
