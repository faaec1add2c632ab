// These tests run the real main on a simulated machine.
import server/scenarios { CommandResult, run_command, start_command, write_file }
import ./samples { english_tiles }

const word_file = "RETAINS\nNASTIER\nSATINET\nTISANE\nZANIEST\nPIZZAZZ\nQUICKLY\nTEA\nEAT\n"
const inputs = "--words words --tiles tiles"

fn with_tool(scene: fn()) {
  scenarios.run(
    main,
    autostart: false,
    files: [("words", word_file), ("tiles", english_tiles)],
    scene,
  )
}

fn refusal(exit_code: Int, message: Str) -> CommandResult {
  CommandResult { exit_code, stderr: "tileword: {message}\n" }
}

test "rank lists the seven-letter groups" with scenarios {
  with_tool(() => {
    expect run_command("rank {inputs}").stdout == """
      Rank  Letters      Draws  Chance          Words
         1  AEINRST  3,006,072  1 in 5,325      NASTIER RETAINS
         2  AEINSTT  1,329,642  1 in 12,039     SATINET
         3  AEINSTZ    837,972  1 in 19,103     ZANIEST
         4  CIKLQUY      7,732  1 in 2,070,300  QUICKLY
         5  AIPZZZZ          0  never           PIZZAZZ

      """
  })
}

test "rank takes a length and a number of rows" with scenarios {
  with_tool(() => {
    expect run_command("rank {inputs} --length 3").stdout.ends_with("EAT TEA\n")
    expect run_command("rank {inputs} --top 2").stdout.lines().size == 3
    expect run_command("rank {inputs} --top 9223372036854775807").stdout.lines().size == 6
    expect run_command("rank {inputs} --length 9223372036854775807").stdout.contains("no words of")
    expect run_command("rank {inputs} --length 0").exit_code == 2
  })
}

test "a mistake in a file is reported with its place" with scenarios {
  with_tool(() => {
    write_file("bad", "A 1\nA 2\n")
    write_file("empty", "# nothing\n")
    expect run_command("rank --words words --tiles bad")
      == refusal(1, "bad:2: A already has a count")
    expect run_command("rank --words bad --tiles tiles")
      == refusal(1, "bad:1: expected one word on the line")
    expect run_command("rank --words words --tiles empty")
      == refusal(1, "empty: there are no tiles")
    expect run_command("rank --words empty --tiles tiles")
      == refusal(1, "empty: there are no words")
    expect run_command("rank --words gone --tiles tiles")
      == refusal(2, "gone: no such file or folder")
  })
}

test "a reader that goes away ends the tool with 141" with scenarios {
  with_tool(() => {
    process = start_command("rank {inputs}")
    process.close_output()
    expect process.wait_for_exit(1m) == 141
  })
}
