import random
import ./draws
import ./ranking
import ./samples { Letter, english_tiles, spell }
import ./stems as stem_finder
import ./tiles { TileSet }
import ./words { WordList }

// Returns a line such as "AEINST: NASTIER RETAINS" for each lesson.
fn outline(tile_file: Str, listed: [Text], known: [Text], limit: Size) -> List<Text> {
  bag = TileSet.parse(tile_file)
  found = stem_finder.find(ranking.rank(WordList.parse(listed.join("\n"), bag), bag, 7))
  plan(found, Set.of(known), limit).map(lesson => {
    "{Text.from_chars(lesson.stem.letters)}: {lesson.new_words.sorted().join(" ")}"
  })
}

const sevens: List<Text> = ["RETAINS", "NASTIER", "SATINET", "ZANIEST", "QUICKLY", "PIZZAZZ"]

test "the best stem is first, and a stem with nothing left to teach is passed over" {
  expect outline(english_tiles, sevens, [], 9)
    == ["AEINST: NASTIER RETAINS SATINET ZANIEST", "CIKLQU: QUICKLY"]
  expect outline(english_tiles, sevens, [], 1).size == 1
}

test "a known word isn't new, though its anagram may be" {
  expect outline(english_tiles, sevens, ["RETAINS", "SATINET", "ZANIEST", "QUICKLY"], 9)
    == ["AEINRS: NASTIER"]
  expect outline(english_tiles, sevens, sevens, 9).is_empty()
}

test "of two stems that are worth the same, the one with more new words is first" {
  expect outline("A 6\nB 2\nC 6\nD 1", ["AAAAAAB", "CCCCCCD", "DCCCCCC"], [], 9)
    == ["CCCCCC: CCCCCCD DCCCCCC", "AAAAAA: AAAAAAB"]
}

// For each lesson, takes each letter from each word that's left, and tries those stems afresh.
fn slow_outline(tile_file: Str, listed: [Text], known: [Text]) -> List<Text> {
  bag = TileSet.parse(tile_file)
  var worth = Map<Text, Int>()
  for word in listed {
    count = draws.spelling(bag, word.char_list()).decimal().to_int() else panic("the bag is small")
    if count > 0 and not known.has(word) { worth[word] = count }
  }

  var lines = List<Text>()
  while not worth.is_empty() {
    var words_by_stem = Map<Text, Set<Text>>()
    for word, _ in worth {
      for at in 0..7 {
        var letters = word.char_list()
        _ = letters.remove(at)
        words_by_stem.get_or_insert(Text.from_chars(letters.sorted()), Set()).add(word)
      }
    }

    var choices = words_by_stem.map((stem, taught) => (copy stem, taught.keys().sorted()))
    choices.sort_by(((stem, taught)) => (-taught.sum(word => worth[word]), -taught.size, stem[..]))
    (best, learned) = choices[0]
    lines.push("{best}: {learned.join(" ")}")
    worth.retain((word, _) => not learned.has(word))
  }

  lines
}

type PileSize = Int where 0 <= it <= 6
type Blanks = Int where 0 <= it <= 2

test "agrees with trying every stem each time" (
  counts: [PileSize; 3],
  blanks: Blanks,
  entries: List<([Letter; 7], Bool)>,
) {
  tile_file = "A {counts[0]}\nB {counts[1]}\nC {counts[2]}\n? {blanks}"
  listed = entries.map(entry => spell(entry.0))
  known = entries.filter(entry => entry.1).map(entry => spell(entry.0))
  expect outline(tile_file, listed, known, 99) == slow_outline(tile_file, listed, known)
}

// Each word is an earlier one with a letter changed, so that many stems compete for the same words.
test "agrees with trying every stem, on a larger alphabet" (seed: Int, blanks: Blanks) {
  var rng = random.new(seed)
  alphabet = "AEINRSTZẸỌṢ".char_list()
  var tile_file = "? {blanks}\n"
  for letter in alphabet { tile_file.add("{letter} {rng.below(5)}\n") }

  var listed: List<Text> = ["RETAINS"], known = List<Text>()
  for _ in 0..25 {
    var letters = listed[rng.below(listed.size)].char_list()
    letters[0] = alphabet[rng.below(alphabet.size)]
    rng.shuffle(edit letters)
    listed.push(Text.from_chars(letters))
    if rng.below(4) == 0 { known.push(Text.from_chars(letters)) }
  }

  expect outline(tile_file, listed, known, 99) == slow_outline(tile_file, listed, known)
}
