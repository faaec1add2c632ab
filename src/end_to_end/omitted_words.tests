// What `books --omit` leaves out, and its warnings of the answer sheets that still show a word.
import random
import server/scenarios { CommandResult, read_file, run_command, write_file }
import ./tool { club_words, contents, inputs, refusal, with_word_list }

test "an omitted word isn't taught, or counted in the summary" with scenarios {
  with_word_list(club_words, () => {
    write_file("omit.txt", "# for the school team\ntrained\nTRAINED\nRetain  # six letters\n")
    write_file("Ada.txt", "# nothing yet\n")
    expect run_command("books {inputs} --omit omit.txt --weeks 1 --stems 1 --out out Ada.txt")
      == CommandResult { stdout: "Ada: 1 week, 1 stem, 6 new words\n" }
    expect run_command("mark {inputs} out/Ada/week-01-answers.txt").stdout == """
      # Week 1 for Ada: 6 of 6
      week 1 right NASTIER
      week 1 right RETAINS
      week 1 right RETINAS
      week 1 right STAINER
      week 1 right STEARIN
      week 1 right ZANIEST

      """
  })
}

test "words are omitted for every player, and the coach hears of an unlisted one" with scenarios {
  with_word_list(club_words, () => {
    write_file("omit.txt", "ELATION\nTOENAIL\nZANIETS\nBILLOWY\n")
    write_file("Ada.txt", "# nothing yet\n")
    write_file("Bola.txt", "RETAINS\nOUTLINE\nBILLOWY\n")
    expect run_command("books {inputs} --omit omit.txt --out out Ada.txt Bola.txt")
      == CommandResult {
        stdout: "Ada: 2 weeks, 4 stems, 9 new words (all that are left to learn)\n"
          + "Bola: 1 week, 3 stems, 7 new words (all that are left to learn)\n",
        stderr: "tileword: omit.txt:3: ignoring ZANIETS, which isn't in the word list\n",
      }
  })
}

test "a file with no words to omit changes nothing" with scenarios {
  with_word_list(club_words, () => {
    write_file("omit.txt", each("", "# none yet\n"))
    write_file("Ada.txt", "# nothing yet\n")
    summary = CommandResult {
      stdout: "Ada: 2 weeks, 5 stems, 12 new words (all that are left to learn)\n",
    }

    expect run_command("books {inputs} --omit omit.txt --out out Ada.txt") == summary
    expect run_command("books {inputs} --out plain Ada.txt") == summary
    for week in ["01", "02"] {
      for kind in ["booklet", "quiz", "answers", "new-words"] {
        name = "Ada/week-{week}-{kind}.txt"
        expect contents("out/{name}") == contents("plain/{name}")
      }
    }
  })
}

test "nothing is written if the words to omit can't be read" with scenarios {
  with_word_list(club_words, () => {
    write_file("Ada.txt", "OUTLINE\n")
    expect run_command("books {inputs} --omit omit.txt --out out Ada.txt")
      == refusal(2, "omit.txt: no such file or folder")
    write_file("omit.txt", "QUICKLY\nTRAINED BILLOWY\n")
    expect run_command("books {inputs} --omit omit.txt --out out Ada.txt")
      == refusal(1, "omit.txt:2: expected one word on the line")
    expect read_file("out/Ada/week-01-quiz.txt") is none
  })
}

test "an omitted word's miss moves the first week, but it isn't due while omitted" with scenarios {
  with_word_list(club_words, () => {
    write_file("omit.txt", "QUICKLY\n")
    write_file("Chidi.txt", "{club_words}week 2 missed BILLOWY\nweek 4 missed QUICKLY\n")
    write_file("Dayo.txt", "{club_words}week 1 missed QUICKLY\n")
    expect run_command("books {inputs} --omit omit.txt --out out Chidi.txt Dayo.txt")
      == CommandResult {
        stdout: "Chidi: 2 weeks, 0 stems, 0 new words (all that are left to learn), 2 reviews\n"
          + "Dayo: no seven-letter words to learn\n",
      }

    expect run_command("mark {inputs} out/Chidi/week-05-answers.txt").stdout
      == "# Week 5 for Chidi: 1 of 1\nweek 5 right BILLOWY\n"
    expect run_command("books {inputs} --omit omit.txt --first-week 4 --out early Chidi.txt")
      == refusal(2, "--first-week has to be after week 4, when Chidi has a result")

    expect run_command("books {inputs} --out later Dayo.txt").exit_code == 0
    expect contents("later/Dayo/week-02-answers.txt").ends_with("\n\n1.  CIKLQUY  QUICKLY\n")
  })
}

test "a stem's title loses its omitted words, and then its brackets" with scenarios {
  with_word_list("{club_words}RETINA\n", () => {
    (omitted, title) = each(
      ("", "Stem AEINRT (RETAIN, RETINA)"),
      ("RETAIN", "Stem AEINRT (RETINA)"),
      ("RETAIN\nRETINA", "Stem AEINRT"),
    )
    write_file("omit.txt", omitted)
    expect run_command("books {inputs} --omit omit.txt --out out Bola.txt").exit_code == 0
    expect contents("out/Bola/week-01-booklet.txt").contains("\n{title}: 6 new words\n")
  })
}

test "a booklet's tables lose omitted words and empty rows, but keep their ranks" with scenarios {
  with_word_list("{club_words}DESTAIN\n", () => {
    write_file("omit.txt", "RETINAS\nTRAINED\nTOENAIL\nOUTLINE\nZANIEST\n")
    write_file("Ada.txt", "week 1 missed ELATION\nweek 1 missed TOENAIL\nweek 1 missed OUTLINE\n")
    expect run_command("books {inputs} --omit omit.txt --stems 1 --out out Ada.txt").exit_code == 0
    expect contents("out/Ada/week-02-booklet.txt").ends_with("""
      Stem AEINST: 5 new words

      Add  Letters  Rank  Chance      Words
      +R   AEINRST     3  1 in 5,325  NASTIER*  RETAINS*  STAINER*  STEARIN*
      +D   ADEINST     4  1 in 7,484  DESTAIN*

      Review
      An exclamation mark follows a word that you missed, and that's due again.

      Letters  Rank  Chance      Words
      AEILNOT     1  1 in 4,133  ELATION!

      """)
    expect contents("out/Ada/week-02-answers.txt").contains("AEILNOT  ELATION   TOENAIL\n")
    expect run_command("rank {inputs} --top 4").stdout.lines().map(row => row[..13]) == [
      "Rank  Letters",
      "   1  AEILNOT",
      "   2  ADEINRT",
      "   3  AEINRST",
      "   4  ADEINST",
    ]
  })
}

test "a quiz answer is still complete when one of its words is omitted" with scenarios {
  with_word_list("ELATION\nTOENAIL\n", () => {
    write_file("omit.txt", "TOENAIL\n")
    expect run_command("books {inputs} --omit omit.txt --out out Bola.txt").stdout
      == "Bola: 1 week, 1 stem, 1 new word (all that are left to learn)\n"
    expect contents("out/Bola/week-01-new-words.txt") == "# Week 1\nELATION\n"
    expect contents("out/Bola/week-01-quiz.txt").ends_with("AEILNOT  ____________  ____________\n")
    expect contents("out/Bola/week-01-answers.txt").ends_with("AEILNOT  ELATION*  TOENAIL\n")
    expect run_command("mark {inputs} out/Bola/week-01-answers.txt").stdout
      == "# Week 1 for Bola: 2 of 2\nweek 1 right ELATION\nweek 1 right TOENAIL\n"
  })
}

test "the coach is told which answer sheet shows an omitted word" with scenarios {
  with_word_list(club_words, () => {
    write_file("omit.txt", "STAINER\nQUICKLY\nRETINAS\n")
    write_file("Ada.txt", "# nothing yet\n")
    expect run_command("books {inputs} --omit omit.txt --weeks 1 --stems 1 --out out Ada.txt")
      == CommandResult {
        stdout: "Ada: 1 week, 1 stem, 4 new words\n",
        stderr: "tileword: Ada/week-01-answers.txt shows omitted RETINAS STAINER\n",
      }
  })
}

test "the warnings name just the answer sheets that have omitted words, and all of those" (
  seed: Int,
) with scenarios {
  var rng = random.new(seed)
  listed = club_words.words().list()
  omitted = listed.filter(_ => rng.below(3) == 0)
  team = ["Bola", "Ada"]
  with_word_list(club_words, () => {
    write_file("omit.txt", omitted.reversed().join("\n"))
    for name in team {
      write_file(
        name,
        listed
          .map(word => match rng.below(4) {
            0 => "{word}\n"
            1 => "week 1 missed {word}\n"
            else => ""
          })
          .join(""),
      )
    }

    // Week 100 comes after week 99, though its file's name doesn't.
    options = "--omit omit.txt --first-week 98 --weeks 8 --stems {1 + rng.below(2)} --out out"
    written = run_command("books {inputs} {options} {team.join(" ")}")

    var expected = ""
    for name in team {
      for week in 98..106 {
        path = "{name}/week-{week}-answers.txt"
        sheet = read_file("out/{path}") else continue
        shown = omitted.filter(word => sheet.replace("*", "").words().has(word))
        if not shown.is_empty() {
          expected.add("tileword: {path} shows omitted {shown.join(" ")}\n")
        }
      }
    }

    expect written.exit_code == 0
    expect written.stderr == expected
  })
}

test "there's no warning of a sheet that wasn't saved" with scenarios {
  with_word_list(club_words, () => {
    write_file("omit.txt", "RETINAS\n")
    expect run_command("books {inputs} --omit omit.txt --out words Bola.txt")
      == refusal(3, "can't create words: it already exists")
  })
}
