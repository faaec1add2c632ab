// The command line, and all reading and writing of files.
import cli
import io
import system
import ./entries { BadLine }
import ./sheets
import ./tiles { TileSet }
import ./words { WordList }

// Ranks a word game's letter groups by their chance of being drawn.
data Options {
  words: cli.File,  // the accepted words, one on each line
  tiles: cli.File,  // the tile counts, on lines such as "E 12", with "? 2" for the blanks
  command: Command,
}

type Command =
  | rank(Rank)  // print the groups of anagrams, likeliest first

data Rank {
  length: Positive = 7,  // rank the groups that have N letters
  top: Positive?,        // print only the first N
}

type Positive = Int where it >= 1

Options is cli.Cli {
  words as "--words FILE", tiles as "--tiles FILE", command as "COMMAND"
}

Rank is cli.Cli

// The ways that a run can fail. Each holds the message for the user.
type Failure = bad_contents(Text) | read_failed(Text) | write_failed(Text)

fn read_text(file: cli.File) -> Text {
  io.read_text(file.path()) catch e { fail Failure.read_failed("{e.unquoted()}") }
}

fn bad_line(file: cli.File, line: BadLine) -> Failure {
  :bad_contents("{file.text()}:{line.number}: {line.message}")
}

fn read_tiles(file: cli.File) -> TileSet {
  bag = TileSet.parse(read_text(file)) catch BadLine(line) { fail bad_line(file, line) }
  if bag.piles.all(pile => pile.count == 0) {
    fail Failure.bad_contents("{file.text()}: there are no tiles")
  }

  bag
}

fn read_words(file: cli.File, bag: TileSet) -> WordList {
  list = WordList.parse(read_text(file), bag) catch BadLine(line) { fail bad_line(file, line) }
  if list.words.is_empty() {
    fail Failure.bad_contents("{file.text()}: there are no words")
  }

  list
}

fn print(text: Str) {
  io.with_stdout(add => add(text)) catch e {
    fail Failure.write_failed("the output is incomplete: {e.text()}")
  }
}

fn run(options: Options) {
  bag = read_tiles(options.tiles)
  list = read_words(options.words, bag)
  match options.command {
    :rank(rank) => print(sheets.ranking_table(list, bag, rank.length, rank.top))
  }
}

fn report(exit_code: u8, message: Str) -> u8 {
  io.report(exit_code, "tileword: {system.unquoted_line(message)}")
}

fn main() -> u8 {
  options = cli.read<Options>("tileword") catch e { return cli.report(e) }
  run(options) catch failure {
    return match failure {
      :bad_contents(message) => report(1, message)
      :read_failed(message) => report(2, message)
      :write_failed(message) => report(3, message)
    }
  }

  0
}
