// The tests in this folder run the real main on a simulated machine. Each subject has a file, and
// this one has what they share.
import server/scenarios { CommandResult, read_file }
import /src/main as program
import /src/samples { english_tiles }

// The usual list. Its stems compete, and one group has five anagrams to miss, review or omit.
pub const club_words = """
  BILLOWY\nELATION\nNASTIER\nOUTLINE\nPIZZAZZ\nQUICKLY\nRETAIN
  RETAINS\nRETINAS\nSTAINER\nSTEARIN\nTOENAIL\nTRAINED\nZANIEST

  """

// Use this list for a course that's over in two stems, or for words of three letters.
pub const few_words = "RETAINS\nNASTIER\nSATINET\nTISANE\nZANIEST\nPIZZAZZ\nQUICKLY\nTEA\nEAT\n"

pub const inputs = "--words words --tiles tiles"

// The machine also has the English tiles, and two players. Ada knows RETAINS, and Bola is new.
pub fn with_word_list(word_file: Str, scene: fn()) {
  scenarios.run(
    program.main,
    autostart: false,
    files: [
      ("words", word_file),
      ("tiles", english_tiles),
      ("Ada.txt", "retains\n"),
      ("Bola.txt", ""),
    ],
    scene,
  )
}

pub fn refusal(exit_code: Int, message: Str) -> CommandResult {
  CommandResult { exit_code, stderr: "tileword: {message}\n" }
}

pub fn contents(path: Str) -> Text { read_file(path) else panic("the file was written") }
