import ./samples { english_bag, english_list }

test "the likeliest group is first, ties are alphabetical, and the impossible are last" {
  list = english_list("ZZZZ\nCATS\nTEAR\nBATS\nRATE\nTEA")
  expect rank(list, english_bag, 4).map(group => group.words.join(" "))
    == ["RATE TEAR", "BATS", "CATS", "ZZZZ"]
  expect rank(list, english_bag, 5).is_empty()
}

fn chance(lucky: u64, all: u64) -> Text { describe_chance(Nat.from_u64(lucky), Nat.from_u64(all)) }

expect chance(3, 10) == "1 in 3"
expect chance(4, 10) == "1 in 3"
expect chance(7, 7) == "1 in 1"
expect chance(3, 11) == "1 in 4"
expect chance(1, 16_000) == "1 in 16,000"
expect chance(0, 10) == "never"
