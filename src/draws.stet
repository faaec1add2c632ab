// Counts handfuls of tiles. Two tiles with the same face are still two tiles, and the order in
// which they're drawn doesn't matter.
import big { Nat }
import ./tiles { Count, TileSet, blank }

// Returns how many handfuls spell these letters, using every tile. A blank stands for any letter.
pub fn spelling(bag: TileSet, letters: [Char]) -> Nat {
  // A handful is built by deciding how many tiles to take from each pile, and never by deciding
  // what a blank stands for, which could reach one handful in two ways.
  var ways = empty_hand(letters.size)
  for pile in bag.piles {
    usable = if pile.face == blank { letters.size } else { letters.count(c => c == pile.face) }
    if usable > 0 { ways = with_pile(ways, pile.count, usable) }
  }

  ways[letters.size]
}

// Returns how many handfuls of this size there are, whatever they spell.
pub fn of_size(bag: TileSet, size: Size) -> Nat {
  var ways = empty_hand(size)
  for pile in bag.piles { ways = with_pile(ways, pile.count, size) }
  ways[size]
}

// Returns the number of handfuls of each size up to `largest`, before any pile is drawn from.
fn empty_hand(largest: Size) -> List<Nat> {
  var ways = List.filled(largest + 1, Nat.zero())
  ways[0] = Nat.from_u64(1)
  ways
}

// Given the number of handfuls of each size, returns those numbers when a handful may also have up
// to `usable` tiles from a further pile.
fn with_pile(ways: [Nat], pile_size: Count, usable: Size) -> List<Nat> {
  choices = binomials(pile_size, usable)
  var extended = List<Nat>()
  for size in 0..ways.size {
    var total = Nat.zero()
    for taken in 0..min(usable, size) + 1 {
      total = total.add(choices[taken].mul(ways[size - taken]))
    }

    extended.push(total)
  }

  extended
}

// Returns the number of ways to choose k of n things, for each k from 0 to `largest`.
fn binomials(n: Count, largest: Size) -> List<Nat> {
  var row: List<Nat> = [Nat.from_u64(1)]
  for k in 0..largest {
    if k >= n {
      row.push(Nat.zero())
    } else {
      product = row[k].mul(Nat.from_u64(u64(n - k)))
      division = product.div_rem(Nat.from_u64(u64(k + 1))) else panic("k + 1 isn't 0")
      row.push(division.quotient)
    }
  }

  row
}
