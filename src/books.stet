// Gathers the whole team's sheets into named files.
import big { Nat }
import ./draws
import ./lessons
import ./players { Player }
import ./ranking
import ./sheets
import ./stems { Stem }
import ./tiles { TileSet }
import ./weeks { Schedule, Week }
import ./words { WordList }

pub data Enrollment { player: Player, schedule: Schedule }

pub data Sheet { file_name: Text, text: Text }

// One player's folder. `summary` tells the coach what's in it. `course` is the weeks that the
// sheets show, which only claims need.
pub data Book { player: Text, course: ProofOnly<List<Week>>, sheets: List<Sheet>, summary: Text }

// Returns a book for each player, in the same order.
pub fn for_team(team: [Enrollment], list: WordList, bag: TileSet) -> List<Book> {
  claim result.size == team.size
  claim if ranking.rank(list, bag, 7) returns ranked and stems.find(ranked) returns all_stems {
    stems.are_all(all_stems, list, bag) and every at, book in result {
      book.player == team[at].player.name
        and weeks.is_course(book.course, list, all_stems, team[at].player.known, team[at].schedule)
    }
  }

  claim if draws.of_size(bag, 7) returns all_handfuls {
    every book in result {
      if lay_out(book.player, book.course, list, all_handfuls) returns pages {
        book.sheets == pages
      }
    }
  }

  ranked = ranking.rank(list, bag, stems.word_length)
  all_stems = stems.find(ranked)
  all_handfuls = draws.of_size(bag, stems.word_length)
  var books = List<Book>()
  for position, enrollment in team {
    invariant books.size == position
    invariant every at, book in books {
      book.player == team[at].player.name
        and weeks.is_course(book.course, list, all_stems, team[at].player.known, team[at].schedule)
    }

    invariant every book in books {
      if lay_out(book.player, book.course, list, all_handfuls) returns pages {
        book.sheets == pages
      }
    }

    Enrollment { player, schedule } = enrollment
    planned = weeks.plan(list, all_stems, player.known, schedule)
    books.push(Book {
      player: player.name,
      course: proof_only(planned),
      sheets: lay_out(player.name, planned, list, all_handfuls),
      summary: summary(player.name, planned, schedule),
    })
  }

  books
}

// However the stems were chosen, a course only shows real stems with listed words, and it never
// ends early while there's a word to learn.
pub proof fn no_player_is_short_changed(
  course: [Week],
  all_stems: [Stem],
  player: Player,
  list: WordList,
  bag: TileSet,
  schedule: Schedule,
) {
  require stems.are_all(all_stems, list, bag)
  require weeks.is_course(course, list, all_stems, player.known, schedule)

  spec taught = weeks.lessons_in(course)
  claim every lesson in taught { stems.is_stem(lesson.stem, list, bag) }
  claim every word in list.words {
    if word.char_list().size == 7
        and stems.can_be_drawn(word, bag)
        and lessons.is_new(word, player.known, taught) {
      taught.size == schedule.weeks * schedule.stems_per_week
    }
  } by {
    stems.word_has_a_stem(all_stems, list, bag, word)
  }
}

fn lay_out(player: Str, planned: [Week], list: WordList, all_handfuls: Nat) -> List<Sheet> {
  var pages = List<Sheet>()
  for week in planned {
    pages.push(sheet(week, "booklet", sheets.booklet(player, week, list, all_handfuls)))
    pages.push(sheet(week, "quiz", sheets.quiz(player, week)))
    pages.push(sheet(week, "answers", sheets.answers(player, week)))
    pages.push(sheet(week, "new-words", sheets.new_word_list(week)))
  }

  pages
}

fn sheet(week: Week, kind: Str, take text: Text) -> Sheet {
  Sheet { file_name: "week-{week.number.zero_pad(2)}-{kind}.txt", text }
}

fn summary(player: Str, planned: [Week], schedule: Schedule) -> Text {
  last = planned.last() else return "{player}: no seven-letter words to learn"
  counts: List<Text> = [
    planned.size.with_noun("week", "weeks"),
    planned.sum(week => week.lessons.size).with_noun("stem", "stems"),
    planned.sum(week => week.new_words().size).with_noun("new word", "new words"),
  ]
  ran_out = planned.size < schedule.weeks or last.lessons.size < schedule.stems_per_week
  "{player}: {counts.join(", ")}{if ran_out { " (all that are left to learn)" } else { "" }}"
}
