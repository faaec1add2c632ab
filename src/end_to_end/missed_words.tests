// How `books` brings missed words back for review.
import server/scenarios { CommandResult, read_file, run_command, write_file }
import ./tool { club_words, contents, few_words, inputs, refusal, with_word_list }

test "the marks for a quiz can be added to the player's file as they are" with scenarios {
  with_word_list(few_words, () => {
    write_file("Ada.txt", "retains")
    expect run_command("books {inputs} --weeks 1 --out first Ada.txt").exit_code == 0
    write_file("sheet", contents("first/Ada/week-01-answers.txt").replace("ZANIEST", "ZANIETS"))
    write_file("Ada.txt", contents("Ada.txt") + run_command("mark {inputs} sheet").stdout)
    expect run_command("books {inputs} --weeks 52 --out next Ada.txt") == CommandResult {
      stdout: "Ada: 3 weeks, 0 stems, 0 new words (all that are left to learn), 3 reviews\n",
    }

    for week in ["02", "04", "08"] {
      expect contents("next/Ada/week-{week}-answers.txt").ends_with("\n\n1.  AEINSTZ  ZANIEST\n")
    }
  })
}

test "reviews go on after the stems run out, and skipped weeks keep their numbers" with scenarios {
  with_word_list(club_words, () => {
    write_file(
      "Chidi.txt",
      club_words + """
        week 4 missed TOENAIL\nweek 4 missed PIZZAZZ
        week 1 missed QUICKLY\nweek 2 right QUICKLY\nweek 2 right QUICKLY\nweek 4 right QUICKLY
        """,
    )
    write_file(
      "Dayo.txt",
      club_words + """
        week 1 missed ZANIEST\nweek 2 right ZANIEST\nweek 4 right ZANIEST\nweek 8 right ZANIEST
        week 9 missed ZANIETS
        """,
    )
    count = each(20, 9_000_000_000_000_000_000)
    expect run_command("books {inputs} --weeks {count} --out out Chidi.txt Dayo.txt")
      == CommandResult {
        stdout: "Chidi: 4 weeks, 0 stems, 0 new words (all that are left to learn), 4 reviews\n"
          + "Dayo: no seven-letter words to learn\n",
        stderr: "tileword: Dayo.txt:19: ignoring ZANIETS, which isn't in the word list\n",
      }

    for week in 1..25 {
      for kind in ["booklet", "quiz", "answers", "new-words"] {
        expect (read_file("out/Chidi/week-{week.zero_pad(2)}-{kind}.txt") is not none)
          == (week is 5 | 7 | 8 | 11)
      }
    }

    expect contents("out/Chidi/week-05-new-words.txt") == "# Week 5\n"
    expect run_command("mark {inputs} out/Chidi/week-11-quiz.txt").stdout
      == "# Week 11 for Chidi: 0 of 2\nweek 11 missed ELATION\nweek 11 missed TOENAIL\n"
  })
}

test "the coach hears when the next review is, if there's no week to write" with scenarios {
  with_word_list(club_words, () => {
    write_file(
      "Efe.txt",
      "{club_words}Week 5 RIGHT trained\nweek 2 missed TRAINED\nweek 3 right TRAINED\n",
    )
    expect run_command("books {inputs} --weeks 2 --out out Efe.txt")
      == CommandResult { stdout: "Efe: nothing to review until week 9\n" }
    expect run_command("books {inputs} --first-week 5 --out again Efe.txt")
      == refusal(2, "--first-week has to be after week 5, when Efe has a result")
    expect run_command("books {inputs} --out longer Efe.txt").stdout
      == "Efe: 1 week, 0 stems, 0 new words (all that are left to learn), 1 review\n"

    write_file(
      "Efe.txt",
      "{club_words}week 1 missed TRAINED\nweek 9223372036854775806 right TRAINED",
    )
    expect run_command("books {inputs} --weeks 1 --out last Efe.txt").stdout
      == "Efe: nothing to review until week 9223372036854775808\n"
  })
}

test "--reviews keeps the best ranked groups, and the others wait" with scenarios {
  with_word_list(club_words, () => {
    write_file(
      "Ada.txt",
      """
        RETAINS\nOUTLINE\nweek 2 right TOENAIL\nweek 2 missed ELATION\nweek 1 missed NASTIER
        week 2 missed OUTLINE\nweek 2 right OUTLINE\nweek 1 missed ZANIEST
        """,
    )
    write_file("Bola.txt", "# nothing yet\n")
    expect run_command("books {inputs} --weeks 3 --stems 1 --reviews 1 --out out Ada.txt Bola.txt")
      == CommandResult {
        stdout: "Ada: 3 weeks, 3 stems, 6 new words, 3 reviews, 2 waiting\n"
          + "Bola: 3 weeks, 3 stems, 10 new words\n",
      }

    expect run_command("mark {inputs} out/Ada/week-03-answers.txt").stdout == """
      # Week 3 for Ada: 8 of 8
      week 3 right ELATION
      week 3 right NASTIER
      week 3 right RETAINS
      week 3 right RETINAS
      week 3 right STAINER
      week 3 right STEARIN
      week 3 right TOENAIL
      week 3 right TRAINED

      """
    expect run_command("books {inputs} --reviews 0 --out none Ada.txt").exit_code == 2
  })
}
