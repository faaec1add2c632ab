import ./entries { BadLine }
import ./samples { Letter, english_list, spell }

test "anagrams are grouped, whatever their case, order or repeats" {
  list = english_list("tea\nEAT\nteat\nate\nTea\nat\n")
  expect list.anagrams("TAE".char_list()) == ["ATE", "EAT", "TEA"]
  expect list.anagrams("TEE".char_list()).is_empty()
  expect list.alphagrams(3).map(letters => Text.from_chars(letters)) == ["AET"]
}

test "a word that the tiles have no letter for is refused" {
  expect english_list("AT\nCAFÉ") fails BadLine {
    number: 2,
    message: "CAFÉ has É, which isn't a letter in the tile set",
  }

  expect english_list("AT EAT") fails BadLine {
    number: 1,
    message: "expected one word on the line",
  }

  expect english_list(each("A?", "DON'T", "R2")) fails BadLine { number: 1, .. }
}

test "a dotted letter is one tile" {
  list = WordList.parse("ẹja\naje\najẹ", TileSet.parse("A 9\nE 5\nẸ 4\nJ 2"))
  expect list.alphagrams(3).size == 2
  expect list.anagrams("JẸA".char_list()) == ["AJẸ", "ẸJA"]
}

test "agrees with counting each word's letters" (listed: List<[Letter; 3]>, rack: [Letter; 3]) {
  words = listed.map(letters => spell(letters))
  var expected = words.filter(word => {
    ["A", "B", "C"].all(letter => word.count(letter) == spell(rack).count(letter))
  })

  expected.sort()
  expected.dedup()
  expect english_list(words.join("\n")).anagrams(spell(rack).char_list()) == expected
}
