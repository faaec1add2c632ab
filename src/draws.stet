// Counts handfuls of tiles. Two tiles with the same face are still two tiles, and the order in
// which they're drawn doesn't matter.
part proofs/draws

import big { Nat }
import ./tiles { Count, Pile, TileSet, blank }

// Every tile in the bag, laid out in a row.
pub spec fn laid_out(piles: [Pile]) -> List<Char> {
  last = piles.last() else return []
  laid_out(piles[..piles.size - 1]) + [last.face].repeat(last.count)
}

// The hand has a tile for each letter. Its blanks stand for the letters that its other tiles don't.
spec fn spells(hand: [Char], letters: [Char]) -> Bool {
  hand.size == letters.size and every tile in hand {
    tile == blank or hand.count_of(tile) <= letters.count_of(tile)
  }
}

// Counts the ways to complete a hand so that it spells the letters. Each tile in the row is either
// left or taken, so every handful is tried exactly once.
pub spec fn handfuls(row: [Char], hand: [Char], letters: [Char]) -> Int {
  decreases row.size

  tile = row.last() else return Int(spells(hand, letters))
  rest = row[..row.size - 1]
  handfuls(rest, hand, letters) + handfuls(rest, hand + [tile], letters)
}

// Counts the ways to choose k of n tiles. The last tile is either left or taken.
pub spec fn choose(n: Int, k: Int) -> Int {
  decreases n
  claim result >= 0
  claim if k > n >= 0 or k < 0 { result == 0 }
  claim if k == 0 { result == 1 }

  if n <= 0 { Int(k == 0) } else { choose(n - 1, k) + choose(n - 1, k - 1) }
}

// Counts the handfuls of this size, whatever they spell.
pub spec fn all_handfuls(bag: TileSet, size: Int) -> Int { choose(laid_out(bag.piles).size, size) }

// Returns how many handfuls spell these letters, using every tile. A blank stands for any letter.
pub fn spelling(bag: TileSet, letters: [Char]) -> Nat {
  claim result.value() == handfuls(laid_out(bag.piles), [], letters)

  // No group is better than certain to be drawn.
  claim result.value() <= all_handfuls(bag, letters.size) by {
    handfuls_are_choices(laid_out(bag.piles), [], letters)
  }

  // A handful is built by deciding how many tiles to take from each pile, and never by deciding
  // what a blank stands for, which could reach one handful in two ways.
  var ways = empty_hand(letters.size)
  for at, pile in bag.piles {
    invariant every size in 0..ways.size {
      ways[size].value() == by_piles(bag.piles[..at], letters, size)
    }

    usable = if pile.face == blank { letters.size } else { letters.count(c => c == pile.face) }
    proof one_more_pile(bag.piles[..at + 1], letters, values(ways))
    if usable > 0 { ways = with_pile(ways, pile.count, usable) }
  }

  proof piles_count_handfuls(bag.piles, letters, [])
  ways[letters.size]
}

// Returns how many handfuls of this size there are, whatever they spell.
pub fn of_size(bag: TileSet, size: Size) -> Nat {
  claim result.value() == all_handfuls(bag, size)

  var ways = empty_hand(size)
  for at, pile in bag.piles {
    invariant ways.size == size + 1
    invariant every smaller in 0..ways.size {
      ways[smaller].value() == choose(laid_out(bag.piles[..at]).size, smaller)
    }

    prove every smaller in 0..ways.size {
      mixed(values(ways), pile.count, smaller, smaller + 1)
        == choose(laid_out(bag.piles[..at]).size + pile.count, smaller)
    } by {
      mixed_choices(values(ways), laid_out(bag.piles[..at]).size, pile.count, smaller)
    }

    ways = with_pile(ways, pile.count, size)
  }

  ways[size]
}

// Returns the number of handfuls of each size up to `largest`, before any pile is drawn from.
fn empty_hand(largest: Size) -> List<Nat> {
  var ways = List.filled(largest + 1, Nat.zero())
  ways[0] = Nat.from_u64(1)
  ways
}

// Given the number of handfuls of each size, returns those numbers when a handful may also have up
// to `usable` tiles from a further pile.
fn with_pile(ways: [Nat], pile_size: Count, usable: Size) -> List<Nat> {
  claim result.size == ways.size
  claim every size in 0..ways.size {
    result[size].value() == mixed(values(ways), pile_size, size, min(usable, size) + 1)
  }

  choices = binomials(pile_size, usable)
  var extended = List<Nat>()
  for size in 0..ways.size {
    var total = Nat.zero()
    for taken in 0..min(usable, size) + 1 {
      invariant total.value() == mixed(values(ways), pile_size, size, taken)

      total = total.add(choices[taken].mul(ways[size - taken]))
    }

    extended.push(total)
  }

  extended
}

// Returns the number of ways to choose k of n things, for each k from 0 to `largest`.
fn binomials(n: Count, largest: Size) -> List<Nat> {
  claim result.size == largest + 1
  claim every k in 0..result.size { result[k].value() == choose(n, k) }

  var row: List<Nat> = [Nat.from_u64(1)]
  for k in 0..largest {
    proof next_binomial(n, k)
    if k >= n {
      row.push(Nat.zero())
    } else {
      product = row[k].mul(Nat.from_u64(u64(n - k)))
      division = product.div_rem(Nat.from_u64(u64(k + 1))) else panic("k + 1 isn't 0")
      row.push(division.quotient)
    }
  }

  row
}
