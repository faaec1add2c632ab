// Which sheets `mark` takes, and the results that it prints.
import random
import server/scenarios { CommandResult, run_command, write_file }
import ./tool { club_words, contents, few_words, inputs, refusal, with_word_list }

test "mark reads a quiz with the player's words typed in" with scenarios {
  with_word_list(club_words, () => {
    write_file(
      "quiz.txt",
      """
        Week 3 quiz for Ada
        ===================
        Write every word that uses all seven letters. There's a space for each.

        1.  AEINRST  retains_____  Nastier, nastier  ____________  TOENAIL
                     __stearin___
        2.  BILLOWY  ____________
        3.  AEILNOT  ELATION  ELATOIN

        """,
    )
    expect run_command("mark {inputs} quiz.txt") == CommandResult {
      stdout: """
        # Week 3 for Ada: 4 of 8
        # Not accepted: ELATOIN TOENAIL
        week 3 missed BILLOWY
        week 3 right ELATION
        week 3 right NASTIER
        week 3 right RETAINS
        week 3 missed RETINAS
        week 3 missed STAINER
        week 3 right STEARIN
        week 3 missed TOENAIL

        """,
    }
  })
}

test "mark reads answers that are punctuated" with scenarios {
  with_word_list(club_words, () => {
    write_file(
      "quiz.txt",
      """
        Week 3 quiz for Ada
        8.1.2027

        1.  AEILNOT  elation; toenail.
        2.  aeinrst: retains/nastier (stainer?) retina's
        3.  BILLOWY  billowy!
        4.  ADEINRT  train-ed

        """,
    )
    expect run_command("mark {inputs} quiz.txt") == CommandResult {
      stdout: """
        # Week 3 for Ada: 6 of 9
        # Not accepted: RETINA'S TRAIN-ED
        week 3 right BILLOWY
        week 3 right ELATION
        week 3 right NASTIER
        week 3 right RETAINS
        week 3 missed RETINAS
        week 3 right STAINER
        week 3 missed STEARIN
        week 3 right TOENAIL
        week 3 missed TRAINED

        """,
    }
  })
}

test "mark reads an answer sheet with the missed words deleted" with scenarios {
  with_word_list(few_words, () => {
    expect run_command("books {inputs} --out out --stems 1 Ada.txt").exit_code == 0
    write_file("sheet", contents("out/Ada/week-01-answers.txt").replace("NASTIER", ""))
    expect run_command("mark {inputs} sheet").stdout == """
      # Week 1 for Ada: 3 of 4
      week 1 missed NASTIER
      week 1 right RETAINS
      week 1 right SATINET
      week 1 right ZANIEST

      """
  })
}

test "mark passes over a numbered note, and counts a repeated question once" with scenarios {
  with_word_list(club_words, () => {
    write_file(
      "sheet.txt",
      """
        1. Bring a pen
        WEEK 4 ANSWERS FOR Ada
        Score a point for each word, out of 3.

        1.  AEILNOT  elation
        2 . CIKLQUY  toenail
        3.  AEILNOT  toenail

        """,
    )
    expect run_command("mark {inputs} sheet.txt") == CommandResult {
      stdout: """
        # Week 4 for Ada: 2 of 3
        # Not accepted: TOENAIL
        week 4 right ELATION
        week 4 missed QUICKLY
        week 4 right TOENAIL

        """,
    }
  })
}

test "mark refuses a sheet with no heading, no questions or a question left out" with scenarios {
  with_word_list(club_words, () => {
    write_file(
      "answers.txt",
      """
        Week 3 answers for Ada
        ======================
        Score a point for each word, out of 4. A star marks this week's new words.

        1.  AEINSTZ  ZANIEST*
        3.  AEILNOT  ELATION*  TOENAIL*

        """,
    )
    write_file("empty", "Week 3 quiz for Ada\n")
    expect run_command("mark {inputs} answers.txt")
      == refusal(1, "answers.txt:6: expected question 2")
    expect run_command("mark {inputs} empty") == refusal(1, "empty: there are no questions")
    expect run_command("mark {inputs} Ada.txt")
      == refusal(1, "Ada.txt: there's no heading, such as Week 1 quiz for Ada")
    expect run_command("mark {inputs} gone") == refusal(2, "gone: no such file or folder")
  })
}

test "mark refuses answers that are written as a numbered list" with scenarios {
  with_word_list(club_words, () => {
    write_file("list.txt", "Week 2 quiz for Ada\n1. elation toenail\n2. trained\n")
    expect run_command("mark {inputs} list.txt")
      == refusal(1, "list.txt:2: expected a question's seven letters, in alphabetical order")
  })
}

test "mark refuses a last question whose letters are damaged" with scenarios {
  with_word_list(club_words, () => {
    (line, message) = each(
      ("2.  BILLOWYbillowy", "expected a question's seven letters, in alphabetical order"),
      ("2.  AEINRSX  retains", "AEINRSX doesn't spell a word in the word list"),
    )
    write_file(
      "quiz.txt",
      """
        Week 3 quiz for Ada
        ===================
        Write every word that uses all seven letters. There's a space for each.

        1.  AEILNOT  elation  toenail
        {line}

        """,
    )
    expect run_command("mark {inputs} quiz.txt") == refusal(1, "quiz.txt:6: {message}")
  })
}

test "a numbered line is marked as a question that a quiz could ask, or is refused" (seed: Int)
    with scenarios {
  var rng = random.new(seed)
  groups: List<Text> = ["AEILNOT", "BILLOWY", "CIKLQUY"]
  spaces: List<Text> = ["", " ", "\t ", "\u{a0}", "\u{200b}"]
  with_word_list(club_words, () => {
    for _ in 0..10 {
      var letters = groups[rng.below(groups.size)].char_list()
      at = rng.below(letters.size)
      match rng.below(7) {
        0 => _ = letters.remove(at)
        1 => letters.insert(at, letters[at])
        2 => letters[at] = letters[max(at - 1, 0)]
        3 => letters.swap(at, rng.below(7))
        4 => letters.truncate(at + 1)
        else => {}
      }

      typed = Text.from_chars(letters)
      line = ["2", ".", typed.lower_ascii()].map(part => spaces[rng.below(spaces.size)] + part)
      write_file("sheet", "Week 1 quiz for Ada\n1. ADEINRT trained\n{line.join("")}\n")
      marking = run_command("mark {inputs} sheet")
      if groups.has(typed) {
        expect marking.exit_code == 0 and not marking.stdout.contains("Not accepted")
        expect marking.stdout.count("missed") == if typed == "AEILNOT" { 2 } else { 1 }
      } else {
        expect marking.exit_code == 1 and marking.stdout == ""
        expect marking.stderr.starts_with("tileword: sheet:3: ")
      }
    }
  })
}

test "mark refuses an answer sheet without its last question, but not without its word"
    with scenarios {
  with_word_list(club_words, () => {
    sheet = """
      Week 3 answers for Ada
      ======================
      Score a point for each word, out of 8. A star marks this week's new words.

      1.  AEINRST  NASTIER*  RETAINS*  RETINAS*  STAINER*  STEARIN*
      2.  AEILNOT  ELATION*  TOENAIL*

      """
    write_file("answers.txt", sheet)
    expect run_command("mark {inputs} answers.txt")
      == refusal(1, "answers.txt: it's out of 8, but its questions spell 7 listed words")

    write_file("answers.txt", "{sheet}3.  ADEINRT\n")
    expect run_command("mark {inputs} answers.txt") == CommandResult {
      stdout: """
        # Week 3 for Ada: 7 of 8
        week 3 right ELATION
        week 3 right NASTIER
        week 3 right RETAINS
        week 3 right RETINAS
        week 3 right STAINER
        week 3 right STEARIN
        week 3 right TOENAIL
        week 3 missed TRAINED

        """,
    }
  })
}

// A question on an answer sheet. `lines` has each of its lines' words, with their stars.
data Question { letters: Text, lines: List<List<Text>> }

// `top` is all that's above the questions.
data AnswerSheet { top: Text, questions: List<Question> }

fn AnswerSheet.parse(sheet: Str) -> AnswerSheet {
  (top, some(rows)) = sheet.cut_text("\n\n") else panic("it has a gap")
  var questions = List<Question>()
  for row in rows.lines() {
    cells = row.words().map(cell => "{cell}")
    if cells is [number, letters, ..] and number.ends_with(".") {
      questions.push(Question { letters, lines: [copy cells[2..]] })
    } else {
      edit question = questions.last() else panic("the first row has a number")
      question.lines.push(cells)
    }
  }

  AnswerSheet { top, questions }
}

// The questions are numbered afresh, from 1.
fn AnswerSheet.printed(self) -> Text {
  var sheet = "{@top}\n\n"
  for at, question in @questions {
    answers = question.lines.map(line => line.join("  ")).join("\n             ")
    sheet.add("{at + 1}.  {question.letters}  {answers}\n")
  }

  sheet
}

// Writes a week for a player who knows some of the club's words, and returns its answer sheet.
fn drawn_answers(edit rng: random.Rng) -> AnswerSheet {
  write_file(
    "Ada.txt",
    club_words.words().filter(word => word != "ELATION" and rng.below(3) == 0).join("\n"),
  )
  expect run_command("books {inputs} --stems {1 + rng.below(6)} --out out Ada.txt").exit_code == 0
  saved = contents("out/Ada/week-01-answers.txt")
  answers = AnswerSheet.parse(saved)
  expect answers.printed().words().list() == saved.words().list()
  answers
}

test "an answer sheet is marked just when it has all of its questions" (seed: Int) with scenarios {
  with_word_list(club_words, () => {
    var rng = random.new(seed)
    AnswerSheet { top, questions } = drawn_answers(edit rng)
    for _ in 0..8 {
      // A question may be lost or give way to a copy of another, and the rest are numbered again.
      var kept = List<Question>()
      for question in questions {
        match rng.below(8) {
          0 => {}
          1 => kept.push(questions[rng.below(questions.size)])
          else => kept.push(question)
        }
      }

      write_file("sheet", AnswerSheet { top, questions: kept }.printed())
      marking = run_command("mark {inputs} sheet")
      if questions.all(question => kept.has(question)) {
        expect marking.exit_code == 0
      } else {
        expect marking.exit_code == 1 and marking.stdout == ""
      }
    }
  })
}

test "a sheet from books is marked in full, whichever words are typed in or deleted" (seed: Int)
    with scenarios {
  with_word_list(club_words, () => {
    var rng = random.new(seed)
    var answers = drawn_answers(edit rng)
    var typed = contents("out/Ada/week-01-quiz.txt"), right = List<Text>(), total = 0
    for edit question in answers.questions {
      for edit line in question.lines {
        for edit cell in line {
          word = "{cell.trim_suffix("*")}"
          is_right = rng.below(2) == 0
          typed = fill_next_space(typed, if is_right { word.lower_ascii() } else { "" })
          if is_right { right.push(word) } else { cell = "" }
          total += 1
        }
      }
    }

    for sheet in [typed, answers.printed()] {
      write_file("sheet", sheet)
      marking = run_command("mark {inputs} sheet")
      expect marking.stdout.starts_with("# Week 1 for Ada: {right.size} of {total}\nweek 1 ")
      expect right.all(word => marking.stdout.contains("right {word}\n"))
    }
  })
}

fn fill_next_space(quiz: Str, answer: Str) -> Text {
  (before, some(after)) = quiz.cut_text("____________") else panic("each word has a space")
  "{before}{answer}{after}"
}

test "mark takes the sheets of a player whose name is just a space" with scenarios {
  with_word_list(club_words, () => {
    write_file(" .txt", "")
    expect run_command("books {inputs} --stems 1 --out out ' .txt'").exit_code == 0
    marking = run_command("mark {inputs} 'out/ /week-01-answers.txt'")
    expect marking.stderr == ""
    expect marking.stdout.starts_with("# Week 1 for : 6 of 6\n")
  })
}

const name_parts: List<Text> = [
  "Ada",
  " ",
  "\u{a0}",
  "\u{200b}",
  "\u{2028}",
  "#",
  "1. AEINRST",
  "Score a point for each word, out of 9",
]

type NamePart = Int where 0 <= it < name_parts.size
type Name = List<NamePart> where 1 <= it.size <= 3

test "whatever name books takes, mark takes that player's sheets" (parts: Name) with scenarios {
  name = parts.map(part => name_parts[part]).join("")
  with_word_list(club_words, () => {
    write_file("team/{name}.txt", "")
    written = run_command("books {inputs} --stems 1 --weeks 1 --out out 'team/{name}.txt'")
    expect written.exit_code == if name.contains("\u{2028}") { 1 } else { 0 }
    if written.exit_code != 0 { return }
    for kind in ["quiz", "answers"] {
      expect run_command("mark {inputs} 'out/{name}/week-01-{kind}.txt'").exit_code == 0
    }
  })
}
