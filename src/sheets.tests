import ./players { Player }
import ./samples { english_bag, english_list }
import ./weeks { Schedule }
import ./words { WordList }

fn word_list() -> WordList {
  listed = "ANESTRI NASTIER RATINES RETAINS RETINAS SATINET ZANIEST TISANE TENIAS QUICKLY"
  english_list(listed.replace(" ", "\n"))
}

fn first_week(list: WordList, player_file: Str, schedule: Schedule) -> Week {
  player = Player.parse("Ada", player_file, list)
  weeks.plan(Syllabus.new(list, english_bag, Set()), player, schedule)[0]
}

fn booklet_for(week: Week, list: WordList) -> Text {
  booklet("Ada", week, Syllabus.new(list, english_bag, Set()))
}

fn sample_week() -> Week {
  first_week(word_list(), "RETAINS\nSATINET", Schedule {
    first_week: 3,
    week_count: 1,
    stems_per_week: 2,
  })
}

test "a booklet shows all of a stem's words, and stars the new ones" {
  expect booklet_for(sample_week(), word_list()) == """
    Week 3 booklet for Ada
    ======================
    This week has 2 stems and 6 new words.
    Add one tile to a stem, and rearrange. A star marks a word that's new to you.
    Rank 1 is the likeliest group of seven letters to be drawn.

    Stem AEINST (TENIAS, TISANE): 5 new words

    Add  Letters  Rank  Chance       Words
    +R   AEINRST     1  1 in 5,325   ANESTRI*  NASTIER*  RATINES*  RETAINS
                                     RETINAS*
    +T   AEINSTT     2  1 in 12,039  SATINET
    +Z   AEINSTZ     3  1 in 19,103  ZANIEST*

    Stem CIKLQU: 1 new word

    Add  Letters  Rank  Chance          Words
    +Y   CIKLQUY     4  1 in 2,070,300  QUICKLY*

    """
}

test "a quiz has a space for each word on its answer sheet" {
  expect quiz("Ada", sample_week()) == """
    Week 3 quiz for Ada
    ===================
    Write every word that uses all seven letters. There's a space for each.

    1.  AEINRST  ____________  ____________  ____________  ____________
                 ____________
    2.  AEINSTZ  ____________
    3.  CIKLQUY  ____________

    """
  expect answers("Ada", sample_week()) == """
    Week 3 answers for Ada
    ======================
    Score a point for each word, out of 7. A star marks this week's new words.

    1.  AEINRST  ANESTRI*  NASTIER*  RATINES*  RETAINS
                 RETINAS*
    2.  AEINSTZ  ZANIEST*
    3.  CIKLQUY  QUICKLY*

    """
}

test "the list of new words has one on each line" {
  expect new_word_list(sample_week())
    == "# Week 3\nANESTRI\nNASTIER\nQUICKLY\nRATINES\nRETINAS\nZANIEST\n"
}

test "a booklet ends with its reviews, and the quiz has them among its questions" {
  player_file = """
    ANESTRI\nRATINES\nSATINET
    week 1 missed ZANIEST\nweek 1 missed RETINAS\nweek 2 missed NASTIER
    week 1 missed RETAINS\nweek 2 right RETAINS
    """
  week = first_week(word_list(), player_file, Schedule {
    first_week: 3,
    week_count: 1,
    stems_per_week: 1,
  })

  expect booklet_for(week, word_list()).ends_with("""
    +Y   CIKLQUY     4  1 in 2,070,300  QUICKLY*

    Review
    An exclamation mark follows a word that you missed, and that's due again.

    Letters  Rank  Chance       Words
    AEINRST     1  1 in 5,325   ANESTRI   NASTIER!  RATINES  RETAINS
                                RETINAS!
    AEINSTZ     3  1 in 19,103  ZANIEST!

    """)
  expect answers("Ada", week).ends_with("""
    Score a point for each word, out of 7. A star marks this week's new words.

    1.  CIKLQUY  QUICKLY*
    2.  AEINRST  ANESTRI   NASTIER  RATINES  RETAINS
                 RETINAS
    3.  AEINSTZ  ZANIEST

    """)
}

type GroupSize = Int where 1 <= it <= 42

test "however large a group is, every sheet has all of its words" (size: GroupSize) {
  var anagrams = List<Text>()
  for b in 0..7 {
    for c in 0..7 {
      var letters = List.filled(7, Char('A'))
      letters[b] = 'B'
      letters[c] = 'C'
      if b != c { anagrams.push(Text.from_chars(letters)) }
    }
  }

  listed = anagrams.first_items(size).sorted()
  list = english_list(listed.join("\n"))
  schedule = Schedule { first_week: 1, week_count: 1, stems_per_week: 1 }
  week = first_week(list, "", schedule)
  all_starred = listed.map(word => "{word}*")

  expect cells_after("Words", ranking.report(list, english_bag, 7, none)).last_items(size) == listed
  expect cells_after("Words", booklet_for(week, list)).last_items(size) == all_starred
  expect cells_after("AAAAABC", quiz("Ada", week)).size == size
  expect cells_after("AAAAABC", answers("Ada", week)) == all_starred
}

fn cells_after(label: Str, sheet: Str) -> List<Text> {
  rest = sheet.cut_text(label).1 else panic("the sheet has that label")
  rest.words().map(cell => "{cell}")
}
