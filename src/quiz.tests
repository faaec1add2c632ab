import ./samples { english_list }

fn outline(listed: [Text], new_words: [Text], seed: Int) -> List<Text> {
  list = english_list(listed.join("\n"))
  set(list, new_words, seed).map(question => {
    "{Text.from_chars(question.letters)}: {question.answers.join(" ")}"
  })
}

test "a group is asked once, and its answer has the words that aren't new too" (seed: Int) {
  listed: List<Text> = ["RETINAS", "RETAINS", "NASTIER", "SATINET", "ZANIEST", "TISANE"]
  expect outline(listed, ["RETINAS", "ZANIEST", "NASTIER"], seed).sorted()
    == ["AEINRST: NASTIER RETAINS RETINAS", "AEINSTZ: ZANIEST"]
}

test "the order is mixed, and depends on the seed" {
  listed = "ABCDEFGHIJ".char_list().map(letter => "AAAAAA{letter}")
  expect not outline(listed, listed, 1).is_sorted()
  expect outline(listed, listed, 1) != outline(listed, listed, 2)
}
