// The tile set: which letters there are, and how many tiles of each are in the bag.
import unicode
import ./entries { Entry }

pub const blank: Char = '?'

pub type Count = Int where it >= 0

// All the tiles that have one face, which is a letter or `blank`.
pub data Pile { face: Char, count: Count }

pub type TileSet { pub readonly piles: List<Pile> }
  // No face has two piles.
  claim every j in 0..@piles.size {
    every i in 0..j { @piles[i].face != @piles[j].face }
  }

// Reads lines such as "E 12" and "? 2".
pub fn TileSet.parse(file: Str) -> TileSet {
  // There's a pile for each line, and no other.
  claim if succeeds {
    lines = entries.read(file)
    result.piles.size == lines.size
      and every at, pile in result.piles { parse_pile(lines[at]) == pile }
  }

  var piles = List<Pile>()
  for entry in entries.read(file) {
    pile = parse_pile(entry)
    if piles.any(earlier => earlier.face == pile.face) {
      fail entry.problem("{pile.face} already has a count")
    }

    piles.push(pile)
  }

  TileSet { piles }
}

fn parse_pile(entry: Entry) -> Pile {
  [name, digits] = entry.text.words().list()
    else fail entry.problem("expected a tile and its count, such as E 12, or ? 2 for the blanks")
  face = parse_face(name) else fail entry.problem("{name} isn't one letter, or ? for the blanks")
  number = digits.parse_digits(10) else fail entry.problem("{digits} isn't a number of tiles")
  count = Count.of(number) else fail entry.problem("{digits} isn't a number of tiles")
  Pile { face, count }
}

fn parse_face(name: Str) -> Char? {
  [face] = name.char_list() else return none
  if face == blank or unicode.is_letter(face) { face } else { none }
}

// A letter with a count of 0 is still a letter of the game, which only a blank can stand for.
pub fn TileSet.has_letter(self, letter: Char) -> Bool {
  letter != blank and @piles.any(pile => pile.face == letter)
}
