import ./entries { BadLine }

test "a tile set has letters and blanks" {
  tiles = TileSet.parse("e 12\nọ\t3\nQ 0\n? 2\n")
  expect tiles.piles.map(pile => "{pile.face}{pile.count}") == ["E12", "Ọ3", "Q0", "?2"]
  expect tiles.has_letter('E') and tiles.has_letter('Q')
  expect not tiles.has_letter('Z') and not tiles.has_letter('?')
}

test "a bad line is refused by its number" {
  line = each("E", "E 1 2", "GB 2", "3 3", "E -1", "E 1.5", "E 9223372036854775808", "a 2")
  expect TileSet.parse("A 9\n\n{line}\n") fails BadLine { number: 3, .. }
}

test "any count is read exactly" (letters: Count, blanks: Count) {
  expect TileSet.parse("? {blanks}\nṣ {letters}").piles
    == [Pile { face: '?', count: blanks }, Pile { face: 'Ṣ', count: letters }]
}
