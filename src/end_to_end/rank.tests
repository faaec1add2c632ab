// What `rank` prints.
import server/scenarios { run_command, start_command }
import ./tool { few_words, inputs, with_word_list }

test "rank lists the seven-letter groups" with scenarios {
  with_word_list(few_words, () => {
    expect run_command("rank {inputs}").stdout == """
      Rank  Letters      Draws  Chance          Words
         1  AEINRST  3,006,072  1 in 5,325      NASTIER RETAINS
         2  AEINSTT  1,329,642  1 in 12,039     SATINET
         3  AEINSTZ    837,972  1 in 19,103     ZANIEST
         4  CIKLQUY      7,732  1 in 2,070,300  QUICKLY
         5  AIPZZZZ          0  never           PIZZAZZ

      """
  })
}

test "rank takes a length and a number of rows" with scenarios {
  with_word_list(few_words, () => {
    expect run_command("rank {inputs} --length 3").stdout.ends_with("1,143  1 in 141  EAT TEA\n")
    expect run_command("rank {inputs} --top 2").stdout.lines().size == 3
    expect run_command("rank {inputs} --top 9223372036854775807").stdout.lines().size == 6
    expect run_command("rank {inputs} --length 9223372036854775807").stdout.contains("no words of")
    expect run_command("rank {inputs} --length 0").exit_code == 2
  })
}

test "a reader that goes away ends the tool with 141" with scenarios {
  with_word_list(few_words, () => {
    process = start_command("rank {inputs}")
    process.close_output()
    expect process.wait_for_exit(1m) == 141
  })
}
