// Which weeks `books` writes, and how a later run carries on from them.
import server/scenarios { CommandResult, read_file, run_command, write_file }
import ./tool { club_words, contents, few_words, inputs, refusal, with_word_list }

test "each player gets their own weekly sheets" with scenarios {
  with_word_list(few_words, () => {
    expect run_command("books {inputs} --out out --weeks 2 --stems 1 Ada.txt Bola.txt")
      == CommandResult {
        stdout: "Ada: 2 weeks, 2 stems, 4 new words\nBola: 2 weeks, 2 stems, 5 new words\n",
      }

    expect contents("out/Ada/week-01-booklet.txt").contains("Stem AEINST (TISANE): 3 new words")
    expect contents("out/Bola/week-01-booklet.txt").contains("Stem AEINST (TISANE): 4 new words")
    expect contents("out/Ada/week-01-answers.txt").contains("AEINRST  NASTIER*  RETAINS\n")
    expect contents("out/Ada/week-02-quiz.txt").ends_with("\n1.  CIKLQUY  ____________\n")
    expect read_file("out/Ada/week-03-booklet.txt") is none
  })
}

// No two of these words share a stem, so each is a lesson.
fn write_thirteen_lessons() {
  letters = "ABCDEFGHIJKLM".char_list().map(letter => "{letter}")
  write_file("tiles", letters.map(letter => "{letter} 7\n").join(""))
  write_file("words", letters.map(letter => letter.repeat(7)).join("\n"))
}

test "a course is 4 weeks of 3 stems, and the coach hears if the last is short" with scenarios {
  with_word_list(few_words, () => {
    write_thirteen_lessons()
    expect run_command("books {inputs} --out usual Bola.txt").stdout
      == "Bola: 4 weeks, 12 stems, 12 new words\n"
    expect run_command("books {inputs} --out longer --weeks 5 Bola.txt").stdout
      == "Bola: 5 weeks, 13 stems, 13 new words (all that are left to learn)\n"
  })
}

test "adding a week's new words to a player's file carries on with the next week" with scenarios {
  with_word_list(few_words, () => {
    expect run_command("books {inputs} --out first --stems 1 Ada.txt").stdout
      == "Ada: 2 weeks, 2 stems, 4 new words (all that are left to learn)\n"
    write_file("Ada.txt", contents("Ada.txt") + contents("first/Ada/week-01-new-words.txt"))
    expect run_command("books {inputs} --out next --stems 1 --first-week 2 Ada.txt").exit_code == 0
    for kind in ["booklet", "quiz", "answers"] {
      expect contents("next/Ada/week-02-{kind}.txt") == contents("first/Ada/week-02-{kind}.txt")
    }
  })
}

test "a week's questions are in the same order when a later run writes it again" with scenarios {
  with_word_list(few_words, () => {
    write_thirteen_lessons()
    expect run_command("books {inputs} --out first --stems 6 Bola.txt").exit_code == 0
    write_file("Bola.txt", contents("first/Bola/week-01-new-words.txt"))
    expect run_command("books {inputs} --out next --stems 6 --first-week 2 Bola.txt").exit_code == 0
    expect contents("next/Bola/week-02-answers.txt") == contents("first/Bola/week-02-answers.txt")
  })
}

test "a course from a later week is saved, isn't replaced, and can be marked" with scenarios {
  with_word_list(club_words, () => {
    write_file("a.txt", "QUICKLY\n")
    write_file("b.txt", "TRAINED\n")
    write_file("team/Mr. Okon", "retains\n")
    options = "--omit a.txt --omit b.txt --first-week 9 --weeks 2 --stems 1"
    expect run_command("books {inputs} {options} --out out 'team/Mr. Okon'")
      == CommandResult { stdout: "Mr. Okon: 2 weeks, 2 stems, 8 new words\n" }
    expect run_command("books {inputs} --first-week 10 --out out 'team/Mr. Okon'")
      == refusal(3, "can't create out: it already exists")
    expect run_command("mark {inputs} 'out/Mr. Okon/week-10-answers.txt'") == CommandResult {
      stdout: """
        # Week 10 for Mr. Okon: 3 of 3
        week 10 right ELATION
        week 10 right OUTLINE
        week 10 right TOENAIL

        """,
    }
  })
}

test "each player starts the week after their latest result for a listed word" with scenarios {
  with_word_list(few_words, () => {
    write_file(
      "Ada.txt",
      "week 2 right RETAINS\nweek 6 right TEA\nweek 1 right EAT\nweek 9 right AET",
    )
    expect run_command("books {inputs} --out out --weeks 1 Ada.txt Bola.txt").exit_code == 0
    expect contents("out/Ada/week-07-quiz.txt").starts_with("Week 7 quiz for Ada\n")
    expect contents("out/Bola/week-01-quiz.txt").starts_with("Week 1 quiz for Bola\n")

    expect run_command("books {inputs} --out next --first-week 6 Bola.txt Ada.txt").exit_code == 2
    expect read_file("next/Bola/week-06-quiz.txt") is none
    expect run_command("books {inputs} --out next --first-week 7 Bola.txt Ada.txt").exit_code == 0
    expect contents("next/Bola/week-07-quiz.txt").starts_with("Week 7 quiz for Bola\n")
  })
}

test "weeks that can't be numbered are refused before any file is read" with scenarios {
  with_word_list(few_words, () => {
    options = "--words gone --tiles gone --first-week 9223372036854775806 --out out"
    expect run_command("books {options} --weeks 3 Ada.txt")
      == refusal(2, "the last week's number is too large (see --help)")
    expect run_command("books {options} --weeks 2 Ada.txt")
      == refusal(2, "gone: no such file or folder")
  })
}

test "a player is named if their weeks can't follow their results" with scenarios {
  with_word_list(few_words, () => {
    write_file("Ada.txt", "week 9223372036854775806 right TEA")
    expect run_command("books {inputs} --out out --first-week 5 Ada.txt")
      == refusal(2, "--first-week has to be after week 9223372036854775806, when Ada has a result")
    expect run_command("books {inputs} --out out --weeks 2 Ada.txt")
      == refusal(2, "the last week's number is too large for Ada")
    expect run_command("books {inputs} --out out --weeks 1 Ada.txt").exit_code == 0
  })
}
