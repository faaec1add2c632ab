import ./samples { english_bag, english_list }

fn stems_of(file: Str) -> List<Stem> { find(ranking.rank(english_list(file), english_bag, 7)) }

test "a stem has every group that one more tile makes, likeliest first" {
  stem = stems_of("ZANIEST\nRETAINS\nSATINET\nNASTIER\nTISANE\nRETAINER")
      .first_where(stem => stem.letters == "AEINST".char_list())
    else panic("that's a stem")
  expect stem.extensions.map(extension => "{extension.rank}{extension.tile}") == ["1R", "2T", "3Z"]
  expect stem.words() == ["NASTIER", "RETAINS", "SATINET", "ZANIEST"]
}

test "a repeated letter gives one stem, which has the word once" {
  stems = stems_of("SEISERS")
  expect stems.map(stem => Text.from_chars(stem.letters))
    == ["EEIRSS", "EEISSS", "EERSSS", "EIRSSS"]
  expect stems.all(stem => stem.words() == ["SEISERS"])
}

test "a word that can't be drawn has no stem" { expect stems_of("PIZZAZZ").is_empty() }
