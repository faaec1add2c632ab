// The books are saved whole or not at all, and replace nothing.
import server/scenarios {
  check_all_or_nothing, check_concurrent, read_file, run_command, write_file,
}
import ./tool { contents, few_words, inputs, refusal, with_word_list }

test "nothing is written if one player can't have a book" with scenarios {
  with_word_list(few_words, () => {
    write_file("ADA.old", "")
    write_file("A\tB", "")
    expect run_command("books {inputs} --out out Ada.txt ADA.old")
      == refusal(1, "ADA.old: another player is also called ADA")
    write_file("\u{1ecc}la", "")
    write_file("O\u{323}la", "")
    expect run_command("books {inputs} --out out \u{1ecc}la O\u{323}la").exit_code == 1
    expect run_command("books {inputs} --out out Ada.txt 'A\tB'").exit_code == 1
    expect run_command("books {inputs} --out out Ada.txt gone").exit_code == 2
    expect run_command("books {inputs} --out out Ada.txt tiles")
      == refusal(1, "tiles:1: expected one word on the line")
    expect run_command(
      "books {inputs} --out out --first-week 9223372036854775807 Ada.txt"
    ).exit_code == 2
    expect read_file("out/Ada/week-01-quiz.txt") is none
  })
}

test "neither an input nor an earlier run's books are replaced" with scenarios {
  with_word_list(few_words, () => {
    expect run_command("books {inputs} --out words Ada.txt")
      == refusal(3, "can't create words: it already exists")
    expect contents("words") == few_words

    expect run_command("books {inputs} --out out Ada.txt").exit_code == 0
    before = contents("out/Ada/week-01-quiz.txt")
    expect run_command("books {inputs} --out out --stems 1 Ada.txt")
      == refusal(3, "can't create out: it already exists")
    expect contents("out/Ada/week-01-quiz.txt") == before
  })
}

test "a folder that has any file in it is left as it was" with scenarios {
  with_word_list(few_words, () => {
    path = each("team/Chidi.txt", "team/.notes", "team/Ada/week-01-quiz.txt")
    write_file(path, "quickly\n")
    expect run_command("books {inputs} --out team Ada.txt {path}")
      == refusal(3, "can't create team: it already exists")
    expect contents(path) == "quickly\n"
    expect read_file("team/Ada/week-01-booklet.txt") is none
  })
}

test "whatever fails, there are all of the books or none" with scenarios {
  with_word_list(few_words, () => check_all_or_nothing("books {inputs} --out out Ada.txt Bola.txt"))
}

test "two runs into one folder don't mix their books" with scenarios {
  with_word_list(
    few_words,
    () => check_concurrent(
      "books {inputs} --out out Ada.txt",
      "books {inputs} --out out --stems 1 Ada.txt Bola.txt",
    ),
  )
}
