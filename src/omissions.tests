import ./entries { BadLine }
import ./samples { english_list }

fn read_omissions(file: Str) -> Omissions {
  Omissions.parse(file, english_list("RETAINS\nTEA\nWEEK"))
}

test "case, comments and repeats make no difference, and an unlisted word is set aside" {
  omissions = read_omissions("\u{feff}retains # not TEA\r\nRetians\nRETAINS\n\n week")
  expect omissions.words.keys() == ["RETAINS", "WEEK"]
  expect omissions.unlisted == [Entry { line_number: 2, text: "RETIANS" }]
}

test "the file may have no words" {
  expect read_omissions(each("", "# none yet\n")) == Omissions { words: Set(), unlisted: [] }
}

test "a line of several words is refused, even if it's a result or they aren't listed" {
  line = each("TEA RETAINS", "TEA\u{a0}RETAINS", "AET RETIANS", "week 1 missed RETAINS")
  expect read_omissions("TEA\n{line}") fails BadLine { number: 2, .. }
}
