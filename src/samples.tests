// Inputs that several modules' tests use.
import ./tiles { TileSet }
import ./words { WordList }

pub const english_tiles = """
  A 9\nB 2\nC 2\nD 4\nE 12\nF 2\nG 3\nH 2\nI 9\nJ 1\nK 1\nL 4\nM 2
  N 6\nO 8\nP 2\nQ 1\nR 6\nS 4\nT 6\nU 4\nV 2\nW 2\nX 1\nY 2\nZ 1\n? 2
  """

pub const english_bag = TileSet.parse(english_tiles)

pub fn english_list(word_file: Str) -> WordList { WordList.parse(word_file, english_bag) }

// Generated words have only these letters, so that they often repeat one or share a stem.
pub table Letter | char: Char {
  a              | 'A'
  b              | 'B'
  c              | 'C'
}

pub fn spell(letters: [Letter]) -> Text { Text.from_chars(letters.map(letter => letter.char)) }
