// Gathers the whole team's sheets into named files.
import ./draws
import ./players { Player }
import ./sheets
import ./stems
import ./tiles { TileSet }
import ./weeks { Schedule, Week }
import ./words { WordList }

pub data Sheet { file_name: Text, text: Text }

// One player's folder. `summary` tells the coach what's in it.
pub data Book { player: Text, sheets: List<Sheet>, summary: Text }

pub fn for_team(team: [Player], list: WordList, bag: TileSet, schedule: Schedule) -> List<Book> {
  all_stems = stems.find(list, bag)
  all_handfuls = draws.of_size(bag, stems.word_length)
  team.map(player => {
    planned = weeks.plan(list, all_stems, player.known, schedule)
    var pages = List<Sheet>()
    for week in planned {
      pages.push(sheet(week, "booklet", sheets.booklet(player.name, week, list, all_handfuls)))
      pages.push(sheet(week, "quiz", sheets.quiz(player.name, week)))
      pages.push(sheet(week, "answers", sheets.answers(player.name, week)))
      pages.push(sheet(week, "new-words", sheets.new_word_list(week)))
    }

    Book { player: player.name, sheets: pages, summary: summary(player.name, planned, schedule) }
  })
}

fn sheet(week: Week, kind: Str, take text: Text) -> Sheet {
  Sheet { file_name: "week-{week.number.zero_pad(2)}-{kind}.txt", text }
}

fn summary(player: Str, planned: [Week], schedule: Schedule) -> Text {
  last = planned.last() else return "{player}: no seven-letter words to learn"
  counts: List<Text> = [
    planned.size.with_noun("week", "weeks"),
    planned.sum(week => week.lessons.size).with_noun("stem", "stems"),
    planned.sum(week => week.new_words().size).with_noun("new word", "new words"),
  ]
  ran_out = planned.size < schedule.weeks or last.lessons.size < schedule.stems_per_week
  "{player}: {counts.join(", ")}{if ran_out { " (all that are left to learn)" } else { "" }}"
}
