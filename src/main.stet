// The command line, and all reading and writing of files.
import cli
import file_trees
import io
import system
import unicode
import ./books { Book, Enrollment }
import ./entries { BadLine, Entry }
import ./marking
import ./omissions { Omissions }
import ./papers { BadPaper, Paper }
import ./players { Player }
import ./ranking
import ./results { WeekNumber }
import ./syllabus { Syllabus }
import ./tiles { TileSet }
import ./weeks { Positive, Schedule, can_be_numbered }
import ./words { WordList }

// Ranks a word game's letter groups by their chance of being drawn, and teaches them by stems.
data Options {
  words: cli.File,  // the accepted words, one on each line
  tiles: cli.File,  // the tile counts, on lines such as "E 12", with "? 2" for the blanks
  command: Command,
}

type Command =
  | rank(Rank)  // print the groups of anagrams, likeliest first
  // write weekly sheets from each player's file of known words and results
  | books(players: PlayerFiles, Books)
  // mark a filled-in quiz, and print results to add to the player's file
  | mark(sheet: cli.File)

data Rank {
  length: Positive = 7,  // rank the groups that have N letters
  top: Positive?,        // print only the first N
}

data Books {
  out: cli.File,            // the folder to create
  weeks: Positive = 4,      // write N weeks
  stems: Positive = 3,      // teach N stems each week
  reviews: Positive?,       // review at most N groups each week
  first_week: WeekNumber?,  // number the weeks from N, and not from after each player's results
  omit: List<cli.File>,     // don't teach or review these words (an answer sheet may show one)
} where can_be_numbered(first_week else 1, weeks), "the last week's number is too large"

type PlayerFiles = List<cli.File> where it.size > 0

Options is cli.Cli {
  words as "--words FILE", tiles as "--tiles FILE", command as "COMMAND"
}

Rank is cli.Cli
Books is cli.Cli { out as "--out FOLDER", omit as "--omit FILE" }

// The ways that a run can fail. Each holds the message for the user.
type Failure = bad_contents(Text) | bad_option(Text) | read_failed(Text) | write_failed(Text)

fn read_text(file: cli.File) -> Text {
  io.read_text(file.path()) catch e { fail Failure.read_failed("{e.unquoted()}") }
}

fn bad_file(file: cli.File, message: Str) -> Failure { :bad_contents("{file.text()}: {message}") }

fn bad_line(file: cli.File, line: BadLine) -> Failure {
  :bad_contents("{file.text()}:{line.number}: {line.message}")
}

fn read_tiles(file: cli.File) -> TileSet {
  bag = TileSet.parse(read_text(file)) catch BadLine(line) { fail bad_line(file, line) }
  if bag.piles.all(pile => pile.count == 0) { fail bad_file(file, "there are no tiles") }

  bag
}

fn read_words(file: cli.File, bag: TileSet) -> WordList {
  list = WordList.parse(read_text(file), bag) catch BadLine(line) { fail bad_line(file, line) }
  if list.words.is_empty() { fail bad_file(file, "there are no words") }

  list
}

fn read_team(files: [cli.File], list: WordList) -> List<Player> {
  var team = List<Player>(), names = Set<Text>()
  for file in files {
    contents = read_text(file)
    raw_name = file.path().name() else panic("a file that could be read has a name")
    file_name = raw_name.bytes.utf8() else fail bad_file(file, "the file's name isn't UTF-8")
    player = Player.parse(file_name, contents, list) catch BadLine(line) {
      fail bad_line(file, line)
    }

    if player.name.chars.any(c => c.is_unsafe_to_print()) {
      fail bad_file(file, "a player's name can't have a control character")
    }

    // Some disks don't tell Ada's folder from ADA's.
    if not names.add(unicode.name_key(player.name)) {
      fail bad_file(file, "another player is also called {player.name}")
    }

    warn_of_unlisted(file, player.unlisted)
    team.push(player)
  }

  team
}

fn read_omitted(files: [cli.File], list: WordList) -> Set<Text> {
  var omitted = Set<Text>()
  for file in files {
    found = Omissions.parse(read_text(file), list) catch BadLine(line) { fail bad_line(file, line) }
    warn_of_unlisted(file, found.unlisted)
    omitted.add_all(found.words)
  }

  omitted
}

fn warn_of_unlisted(file: cli.File, unlisted: [Entry]) {
  for entry in unlisted {
    warn("{file.text()}:{entry.line_number}: ignoring {entry.text}, which isn't in the word list")
  }
}

fn read_paper(file: cli.File, list: WordList) -> Paper {
  contents = read_text(file)
  Paper.parse(contents, list) catch problem {
    match problem {
      BadLine(line) => fail bad_line(file, line)
      BadPaper(paper) => fail bad_file(file, paper.message)
    }
  }
}

// The folder appears whole or not at all, so a quiz is never left beside another run's answers.
fn save_books(out: cli.File, team_books: [Book]) {
  options = system.TreeOptions {
    max_total_bytes: Size.largest(),
    max_entries: Size.largest(),
    mode: 0o666,
    allow_empty_target: true,
  }

  file_trees.save_tree_with(out.path(), options, (edit tree) => {
    for book in team_books {
      tree.add_folder(book.player)
      for sheet in book.sheets {
        tree.add_file("{book.player}/{sheet.file_name}", fill: add => add(sheet.text))
      }
    }
  }) catch e {
    fail Failure.write_failed("can't create {out.text()}: {e.text()}")
  }
}

fn enroll(take player: Player, options: Books) -> Enrollment {
  first_week = weeks.start(options.first_week, options.weeks, player.history) catch problem {
    fail Failure.bad_option(match problem {
      :not_after(week) =>
        "--first-week has to be after week {week}, when {player.name} has a result"
      :too_large => "the last week's number is too large for {player.name}"
    })
  }

  schedule = Schedule {
    first_week,
    week_count: options.weeks,
    stems_per_week: options.stems,
    review_limit: options.reviews,
  }

  Enrollment { player, schedule }
}

fn write_books(player_files: [cli.File], options: Books, list: WordList, bag: TileSet) {
  omitted = read_omitted(options.omit, list)
  var team = List<Enrollment>()
  for player in take read_team(player_files, list) { team.push(enroll(player, options)) }
  team_books = books.for_team(team, Syllabus.new(list, bag, omitted))
  save_books(options.out, team_books)

  // These come before the summary, so that they're still given if it can't be printed.
  for book in team_books {
    for warning in book.warnings { warn(warning.message(book.player)) }
  }

  print(team_books.map(book => "{book.summary}\n").join(""))
}

fn print_marks(sheet: cli.File, list: WordList) {
  paper = read_paper(sheet, list)
  print(marking.mark(paper, list).report(paper.heading))
}

fn print(text: Str) {
  io.with_stdout(add => add(text)) catch e {
    fail Failure.write_failed("the output is incomplete: {e.text()}")
  }
}

// `cli.read` can only refuse every repeat or none, and if these options were lists, its help would
// say that they can be repeated. So they're counted here. Up to `--`, it has already refused any
// value or operand that looks like an option.
fn refuse_repeat(option: Str) {
  args = Env.args()
  before_dashes = args[..args.find_where(arg => arg == "--") else args.size]
  if before_dashes.count(arg => arg.cut('=').0 == option) > 1 {
    fail Failure.bad_option("{option} can only be given once")
  }
}

fn run(options: Options) {
  refuse_repeat("--words")
  refuse_repeat("--tiles")
  bag = read_tiles(options.tiles)
  list = read_words(options.words, bag)
  match options.command {
    :rank(rank) => print(ranking.report(list, bag, rank.length, rank.top))
    :books(player_files, wanted) => write_books(player_files, wanted, list, bag)
    :mark(sheet) => print_marks(sheet, list)
  }
}

fn warn(message: Str) { Log.line("tileword: {system.unquoted_line(message)}") }

fn report(exit_code: u8, message: Str) -> u8 {
  io.report(exit_code, "tileword: {system.unquoted_line(message)}")
}

pub fn main() -> u8 {
  // All that's written is one folder, in one all-or-nothing save.
  claim never uses files except [
    io.read_text,
    file_trees.save_tree_with,
    file_trees.TreeWriter.add_folder,
    file_trees.TreeWriter.add_file,
  ]
  claim file_trees.save_tree_with.calls.size <= 1

  options = cli.read<Options>("tileword") catch e { return cli.report(e) }
  run(options) catch failure {
    return match failure {
      :bad_contents(message) => report(1, message)
      :bad_option(message) | :read_failed(message) => report(2, message)
      :write_failed(message) => report(3, message)
    }
  }

  0
}
