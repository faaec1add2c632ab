// Why counting a pile at a time, with binomials, agrees with trying each tile in turn.
part of draws

spec fn values(numbers: [Nat]) -> List<Int> { numbers.map(number => number.value()) }

proof fn binomial_ratio(n: Int, k: Int) {
  require n >= 0
  decreases n
  claim choose(n, k + 1) * (k + 1) == choose(n, k) * (n - k)

  if n > 0 {
    binomial_ratio(n - 1, k)
    binomial_ratio(n - 1, k - 1)
  }
}

proof fn next_binomial(n: Int, k: Int) {
  require n >= 0, k >= 0
  claim choose(n, k + 1) == choose(n, k) * (n - k) / (k + 1)

  binomial_ratio(n, k)
}

// The handfuls of this size that take fewer than `limit` tiles from a further pile.
spec fn mixed(ways: [Int], pile_size: Int, size: Int, limit: Int) -> Int {
  decreases limit

  if limit <= 0 { return 0 }
  taken = limit - 1
  mixed(ways, pile_size, size, taken) + choose(pile_size, taken) * (ways.get(size - taken) else 0)
}

proof fn mixed_with_empty_pile(ways: [Int], size: Int, limit: Int) {
  require limit >= 1
  decreases limit
  claim mixed(ways, 0, size, limit) == (ways.get(size) else 0)

  if limit > 1 { mixed_with_empty_pile(ways, size, limit - 1) }
}

proof fn mixed_with_one_more_tile(ways: [Int], pile_size: Int, size: Int, limit: Int) {
  require pile_size >= 1, limit >= 0
  decreases limit
  claim mixed(ways, pile_size, size, limit)
    == mixed(ways, pile_size - 1, size, limit) + mixed(ways, pile_size - 1, size - 1, limit - 1)

  if limit > 0 { mixed_with_one_more_tile(ways, pile_size, size, limit - 1) }
}

// Vandermonde's identity: choosing from earlier tiles and from a pile is choosing from them all.
proof fn mixed_choices(ways: [Int], earlier: Int, pile_size: Int, size: Int) {
  require earlier >= 0, pile_size >= 0, -1 <= size < ways.size
  require every smaller in 0..ways.size { ways[smaller] == choose(earlier, smaller) }
  decreases pile_size
  claim mixed(ways, pile_size, size, size + 1) == choose(earlier + pile_size, size)

  if size < 0 { return }
  if pile_size == 0 {
    mixed_with_empty_pile(ways, size, size + 1)
  } else {
    mixed_choices(ways, earlier, pile_size - 1, size)
    mixed_choices(ways, earlier, pile_size - 1, size - 1)
    mixed_with_one_more_tile(ways, pile_size, size, size + 1)
  }
}

proof fn handfuls_are_choices(row: [Char], hand: [Char], letters: [Char]) {
  decreases row.size
  claim handfuls(row, hand, letters) <= choose(row.size, letters.size - hand.size)

  if row.last() is some(tile) {
    handfuls_are_choices(row[..row.size - 1], hand, letters)
    handfuls_are_choices(row[..row.size - 1], hand + [tile], letters)
  }
}

// How many tiles with this face a handful can use.
spec fn room_for(face: Char, letters: [Char]) -> Int {
  if face == blank { letters.size } else { letters.count_of(face) }
}

// The handfuls of this size that take no more from any pile than there's room for.
spec fn by_piles(piles: [Pile], letters: [Char], size: Int) -> Int {
  decreases (piles.size, 0)

  last = piles.last() else return Int(size == 0)
  by_tiles(piles[..piles.size - 1], letters, last.count, room_for(last.face, letters), size)
}

// The same, with `loose` further tiles of one face, of which `room` may be taken.
spec fn by_tiles(piles: [Pile], letters: [Char], loose: Int, room: Int, size: Int) -> Int {
  decreases (piles.size, max(loose, 0) + 1)

  if room < 0 or size < 0 { return 0 }
  if loose <= 0 { return by_piles(piles, letters, size) }
  by_tiles(piles, letters, loose - 1, room, size)
    + by_tiles(piles, letters, loose - 1, room - 1, size - 1)
}

proof fn tiles_are_mixed(
  piles: [Pile],
  letters: [Char],
  ways: [Int],
  loose: Int,
  room: Int,
  size: Int,
) {
  require loose >= 0, size < ways.size
  require every smaller in 0..ways.size { ways[smaller] == by_piles(piles, letters, smaller) }
  decreases loose
  claim by_tiles(piles, letters, loose, room, size) == mixed(ways, loose, size, min(room, size) + 1)

  if room < 0 or size < 0 { return }
  if loose == 0 {
    mixed_with_empty_pile(ways, size, min(room, size) + 1)
  } else {
    tiles_are_mixed(piles, letters, ways, loose - 1, room, size)
    tiles_are_mixed(piles, letters, ways, loose - 1, room - 1, size - 1)
    mixed_with_one_more_tile(ways, loose, size, min(room, size) + 1)
  }
}

proof fn one_more_pile(piles: [Pile], letters: [Char], ways: [Int]) {
  require piles.size > 0
  require every size in 0..ways.size {
    ways[size] == by_piles(piles[..piles.size - 1], letters, size)
  }

  spec last = piles[piles.size - 1]
  spec room = room_for(last.face, letters)
  claim every size in 0..ways.size {
    by_piles(piles, letters, size) == mixed(ways, last.count, size, min(room, size) + 1)
  } by {
    tiles_are_mixed(piles[..piles.size - 1], letters, ways, last.count, room, size)
  }
}

spec fn fits(hand: [Char], letters: [Char]) -> Bool {
  every tile in hand {
    tile == blank or hand.count_of(tile) <= letters.count_of(tile)
  }
}

// No further tile can mend a hand that's too large, or has too many of a letter.
proof fn spoiled_hand(row: [Char], hand: [Char], letters: [Char], face: Char) {
  require hand.size > letters.size or hand.count_of(face) > room_for(face, letters)
  decreases row.size
  claim handfuls(row, hand, letters) == 0

  if row.last() is some(tile) {
    spoiled_hand(row[..row.size - 1], hand, letters, face)
    spoiled_hand(row[..row.size - 1], hand + [tile], letters, face)
  }
}

spec fn are_untouched(piles: [Pile], hand: [Char]) -> Bool {
  (every j in 0..piles.size {
    every i in 0..j { piles[i].face != piles[j].face }
  }) and every pile in piles { hand.count_of(pile.face) == 0 }
}

proof fn piles_count_handfuls(piles: [Pile], letters: [Char], hand: [Char]) {
  require are_untouched(piles, hand), fits(hand, letters)
  decreases (piles.size, 0)
  claim handfuls(laid_out(piles), hand, letters)
    == by_piles(piles, letters, letters.size - hand.size)

  if piles.last() is some(last) {
    tiles_count_handfuls(piles[..piles.size - 1], letters, hand, last.face, last.count)
  }
}

proof fn tiles_count_handfuls(
  piles: [Pile],
  letters: [Char],
  hand: [Char],
  face: Char,
  loose: Int,
) {
  require loose >= 0, are_untouched(piles, hand), every pile in piles { pile.face != face }
  require fits(hand, letters) or hand.count_of(face) > room_for(face, letters)
  decreases (piles.size, loose + 1)
  claim handfuls(laid_out(piles) + [face].repeat(loose), hand, letters) == by_tiles(
    piles,
    letters,
    loose,
    room_for(face, letters) - hand.count_of(face),
    letters.size - hand.size,
  )

  row = laid_out(piles) + [face].repeat(loose)
  if hand.size > letters.size or hand.count_of(face) > room_for(face, letters) {
    spoiled_hand(row, hand, letters, face)
  } else if loose == 0 {
    piles_count_handfuls(piles, letters, hand)
  } else {
    tiles_count_handfuls(piles, letters, hand, face, loose - 1)
    tiles_count_handfuls(piles, letters, hand + [face], face, loose - 1)
  }
}
