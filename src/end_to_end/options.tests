// Options that are repeated, or that a command doesn't take.
import server/scenarios { read_file, run_command, write_file }
import ./tool { club_words, contents, inputs, refusal, with_word_list }

test "a second word list is refused, and nothing is written" with scenarios {
  with_word_list(club_words, () => {
    write_file("add.txt", "RETINAE\n")
    expect run_command("books {inputs} --words add.txt --out out Ada.txt")
      == refusal(2, "--words can only be given once")
    expect read_file("out/Ada/week-01-quiz.txt") is none
  })
}

test "every command takes just one word list and one tile set, however they're given"
    with scenarios {
  with_word_list(club_words, () => {
    write_file("sheet", "Week 1 quiz for Ada\n1. CIKLQUY\n")
    command = each("rank", "mark sheet", "books --out out Ada.txt")
    option = each("words", "tiles")
    for again in ["--{option} {option}", "--{option}={option}", "--{option} gone"] {
      for line in [
        "{command} {inputs} {again}",
        "{again} {command} {inputs}",
        "{inputs} {again} {command}",
      ] {
        expect run_command(line) == refusal(2, "--{option} can only be given once")
      }
    }

    expect read_file("out/Ada/week-01-quiz.txt") is none
    expect run_command("{command} {inputs}").exit_code == 0
  })
}

test "a file that's named like an option isn't a second use of it" with scenarios {
  with_word_list(club_words, () => {
    write_file("--words", "")
    expect run_command("books {inputs} --out=--tiles -- --words").exit_code == 0
  })
}

test "a second --omit adds to the first" with scenarios {
  with_word_list("BILLOWY\nOUTLINE\nQUICKLY\n", () => {
    write_file("first", "QUICKLY\n")
    write_file("second", "OUTLINE\n")
    expect run_command("books {inputs} --omit first --omit second --out out Bola.txt").stderr == ""
    expect contents("out/Bola/week-01-new-words.txt") == "# Week 1\nBILLOWY\n"
  })
}

test "the last of any other repeated option counts" with scenarios {
  with_word_list(club_words, () => {
    expect run_command("rank {inputs} --top 1 --top 2") == run_command("rank {inputs} --top 2")
    expect run_command(
      "books {inputs} --weeks 2 --weeks 1 --out first --out last Bola.txt"
    ).exit_code == 0
    expect read_file("last/Bola/week-01-quiz.txt") is not none
    expect read_file("last/Bola/week-02-quiz.txt") is none
  })
}

test "rank and mark don't take --omit" with scenarios {
  with_word_list(club_words, () => {
    write_file("omit.txt", "QUICKLY\n")
    write_file("sheet", "Week 1 quiz for Ada\n1. CIKLQUY\n")
    command = each("rank", "mark sheet")
    expect run_command("{command} {inputs} --omit omit.txt").exit_code == 2
    expect run_command("{command} {inputs}").exit_code == 0
  })
}
