// What `rank` prints.
import server/scenarios { CommandResult, run_command, start_command, write_file }
import ./tool { club_words, few_words, inputs, with_word_list }

test "rank lists the seven-letter groups" with scenarios {
  with_word_list(few_words, () => {
    expect run_command("rank {inputs}").stdout == """
      Rank  Letters      Draws  Chance          Words
         1  AEINRST  3,006,072  1 in 5,325      NASTIER RETAINS
         2  AEINSTT  1,329,642  1 in 12,039     SATINET
         3  AEINSTZ    837,972  1 in 19,103     ZANIEST
         4  CIKLQUY      7,732  1 in 2,070,300  QUICKLY
         5  AIPZZZZ          0  never           PIZZAZZ

      """
  })
}

test "rank puts groups with the same chance in alphabetical order" with scenarios {
  with_word_list(club_words, () => {
    expect run_command("rank {inputs}") == CommandResult {
      stdout: """
        Rank  Letters      Draws  Chance          Words
           1  AEILNOT  3,873,312  1 in 4,133      ELATION TOENAIL
           2  ADEINRT  3,006,072  1 in 5,325      TRAINED
           3  AEINRST  3,006,072  1 in 5,325      NASTIER RETAINS RETINAS STAINER STEARIN
           4  EILNOTU  1,922,112  1 in 8,328      OUTLINE
           5  AEINSTZ    837,972  1 in 19,103     ZANIEST
           6  BILLOWY     28,504  1 in 561,590    BILLOWY
           7  CIKLQUY      7,732  1 in 2,070,300  QUICKLY
           8  AIPZZZZ          0  never           PIZZAZZ

        """,
    }
  })
}

test "rank counts dotted letters, and one that only a blank can stand for" with scenarios {
  with_word_list("e\u{323}ja\nAJẸ\naje\naja\nọja\nọjọ\njẹ\nẸJA  # again\n", () => {
    write_file("tiles", "A 3\nE 2\nẸ 2\nJ 1\nỌ 0\n? 2\n")
    expect run_command("rank {inputs} --length 3 --top 4") == CommandResult {
      stdout: """
        Rank  Letters  Draws  Chance   Words
           1  AEJ         34  1 in 4   AJE
           2  AJẸ         34  1 in 4   AJẸ ẸJA
           3  AAJ         19  1 in 6   AJA
           4  AJỌ         10  1 in 12  ỌJA

        """,
    }
  })
}

test "rank takes a length and a number of rows" with scenarios {
  with_word_list(few_words, () => {
    expect run_command("rank {inputs} --length 3").stdout.ends_with("1,143  1 in 141  EAT TEA\n")
    expect run_command("rank {inputs} --top 2").stdout.lines().size == 3
    expect run_command("rank {inputs} --top 9223372036854775807").stdout.lines().size == 6
    expect run_command("rank {inputs} --length 9223372036854775807").stdout.contains("no words of")
    expect run_command("rank {inputs} --length 0").exit_code == 2
  })
}

test "a reader that goes away ends the tool with 141" with scenarios {
  with_word_list(few_words, () => {
    process = start_command("rank {inputs}")
    process.close_output()
    expect process.wait_for_exit(1m) == 141
  })
}
