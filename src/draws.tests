import ./samples { Letter, english_bag, english_tiles, spell }

fn count(tile_file: Str, word: Str) -> Text {
  spelling(TileSet.parse(tile_file), word.char_list()).decimal()
}

test "without blanks, each letter's choices are multiplied" {
  expect count("A 9\nE 12\nI 9\nN 6\nR 6\nS 4\nT 6", "RETAINS") == "839808"
  expect count("E 12\nT 6", "TEE") == "396"
}

test "a blank and an A are one handful for AA, whichever A the blank stands for" {
  expect count("A 1\n? 1", "AA") == "1"
  expect count("A 1\nB 1\n? 2", "AB") == "6"
}

test "a word may need every blank, or more than there are" {
  expect count(english_tiles, "ZZZ") == "1"
  expect count(english_tiles, "PIZZAZZ") == "0"
}

test "counts that don't fit in 64 bits are exact" {
  expect count("A 1000000000000\nB 1000000000001\nC 7", "ABC") == "7000000000007000000000000"
  expect count("A 200", "A".repeat(30)) == "409681705022127773530866523638950880"
}

test "the English set has 16,007,560,800 racks" {
  expect of_size(english_bag, 7).decimal() == "16007560800"
}

type Few = Int where 0 <= it <= 3

// Lays the handful's letter tiles on the word one at a time. The blanks cover whatever is left.
fn covers(handful: [Char], word: Str) -> Bool {
  var uncovered = word.char_list()
  for tile in handful {
    if tile == '?' { continue }
    at = uncovered.find(tile) else return false
    _ = uncovered.remove(at)
  }

  handful.size == word.size
}

test "agrees with trying every handful" (counts: [Few; 4], letters: List<Letter>) {
  word = spell(letters.first_items(7))
  var tile_file = "", bag = List<Char>()
  for at, face in "A?BC".char_list() {
    tile_file.add("{face} {counts[at]}\n")
    bag.grow_by(counts[at], face)
  }

  var handfuls: List<List<Char>> = [[]]
  for tile in bag { handfuls.append(handfuls.map(handful => handful + [tile])) }

  expect count(tile_file, word) == "{handfuls.count(handful => covers(handful, word))}"
  expect of_size(TileSet.parse(tile_file), word.size).decimal()
    == "{handfuls.count(handful => handful.size == word.size)}"
}
