// Reading the word list, the tile set and the players' files.
import system
import server/scenarios { CommandResult, run_command, write_file }
import ./tool { club_words, contents, few_words, inputs, refusal, with_word_list }

test "a mistake in a file is reported with its place" with scenarios {
  with_word_list(few_words, () => {
    write_file("bad", "A 1\nA 2\n")
    write_file("empty", "# nothing\n")
    expect run_command("rank --words words --tiles bad")
      == refusal(1, "bad:2: A already has a count")
    expect run_command("rank --words bad --tiles tiles")
      == refusal(1, "bad:1: expected one word on the line")
    expect run_command("rank --words words --tiles empty")
      == refusal(1, "empty: there are no tiles")
    write_file("zeros", "A 0\n? 0\n")
    expect run_command("rank --words words --tiles zeros")
      == refusal(1, "zeros: there are no tiles")
    expect run_command("rank --words empty --tiles tiles")
      == refusal(1, "empty: there are no words")
    expect run_command("rank --words gone --tiles tiles")
      == refusal(2, "gone: no such file or folder")
  })
}

test "a word with a letter that isn't a tile is reported with its place" with scenarios {
  with_word_list("TEA\n# borrowed\ncafé\n", () => {
    expect run_command("rank {inputs}")
      == refusal(1, "words:3: CAFÉ has É, which isn't a letter in the tile set")
  })
}

test "a dotted letter is the same tile in every file, however it was typed" with scenarios {
  with_word_list("ẹjalaro\nOLAJE\u{323}RA\nejalaro\n", () => {
    write_file("tiles", "A 9\nE 5\ne\u{323} 4\nJ 2\nL 4\nO 3\nR 4\n")
    write_file("Ada.txt", "e\u{323}jalaro\n")
    expect run_command("books {inputs} --out first Ada.txt")
      == CommandResult { stdout: "Ada: 1 week, 1 stem, 2 new words (all that are left to learn)\n" }
    expect contents("first/Ada/week-01-answers.txt").contains("AAJLORẸ  OLAJẸRA*  ẸJALARO\n")

    write_file("Ada.txt", contents("Ada.txt") + contents("first/Ada/week-01-new-words.txt"))
    expect run_command("books {inputs} --out next Ada.txt")
      == CommandResult { stdout: "Ada: no seven-letter words to learn\n" }
  })
}

test "a comment hides no more than its line, in files whose lines end in CR" with scenarios {
  with_word_list("RETAINS  # common\rNASTIER\r", () => {
    write_file("Ada.txt", "# The words that Ada knows.\rretains\r")
    expect run_command("books {inputs} --out out Ada.txt").exit_code == 0
    expect contents("out/Ada/week-01-answers.txt").ends_with("AEINRST  NASTIER*  RETAINS\n")
  })
}

test "files that each begin with a byte-order mark can be joined" with scenarios {
  with_word_list(few_words, () => {
    write_file("Ada.txt", "\u{feff}retains\n\u{feff}nastier\n")
    write_file("words", each("RETAINS\nNASTIER\n", "\u{feff}RETAINS\n\u{feff}NASTIER\n"))
    expect run_command("books {inputs} --out out Ada.txt")
      == CommandResult { stdout: "Ada: no seven-letter words to learn\n" }
  })
}

test "the coach hears of an unlisted word, and of a player who knows everything" with scenarios {
  with_word_list(few_words, () => {
    write_file("Ada.txt", "retians\n{few_words}")
    expect run_command("books {inputs} --out out Ada.txt") == CommandResult {
      stdout: "Ada: no seven-letter words to learn\n",
      stderr: "tileword: Ada.txt:1: ignoring RETIANS, which isn't in the word list\n",
    }
  })
}

test "the coach hears of a malformed result, and of one for an unlisted word" with scenarios {
  with_word_list(few_words, () => {
    write_file("Ada.txt", "week 1 wrong RETAINS\n")
    expect run_command("books {inputs} --out out Ada.txt") == refusal(
      1,
      "Ada.txt:1: expected a result such as week 1 right RETAINS, or week 2 missed RETAINS",
    )

    write_file("Ada.txt", "{few_words}week 1 missed RETIANS\n")
    expect run_command("books {inputs} --out out Ada.txt") == CommandResult {
      stdout: "Ada: no seven-letter words to learn\n",
      stderr: "tileword: Ada.txt:10: ignoring RETIANS, which isn't in the word list\n",
    }
  })
}

test "a dot in a player's name isn't taken for an extension" with scenarios {
  with_word_list(few_words, () => {
    write_file("Mr. Okon", "")
    write_file("Mr. Bello", "")
    expect run_command("books {inputs} --out out 'Mr. Okon' 'Mr. Bello'").stderr == ""
    expect contents("out/Mr. Okon/week-01-quiz.txt").starts_with("Week 1 quiz for Mr. Okon\n")
  })
}

test "the coach is told when a player's file has a name that isn't UTF-8" with scenarios {
  with_word_list(few_words, () => {
    name = system.decode_file_name(concat(["Ad", [0xe9], ".txt"]))
    write_file(name, "")
    expect run_command("books {inputs} --out out {name}")
      == refusal(1, `Ad\x{e9}.txt: the file's name isn't UTF-8`)
  })
}

test "two players can't have the same name, even in different folders" with scenarios {
  with_word_list(club_words, () => {
    write_file("juniors/ADA.txt", "# nothing yet\n")
    expect run_command("books {inputs} --out out Ada.txt juniors/ADA.txt")
      == refusal(1, "juniors/ADA.txt: another player is also called ADA")
  })
}
