import ./samples { english_list }

fn report_on(questions: Str) -> Text {
  list = english_list("TOENAIL\nELATION\nBILLOWY\nPIZZAZZ\nTOILE")
  paper = Paper.parse("Week 1 quiz for Ada\n{questions}", list)
  mark(paper, list).report(paper.heading)
}

test "each word has a result, and other answers are listed once each" {
  expect report_on("1. AEILNOT  toenali TOENAIL ELATOIN toenail TOENALI") == """
    # Week 1 for Ada: 1 of 2
    # Not accepted: ELATOIN TOENALI
    week 1 missed ELATION
    week 1 right TOENAIL

    """
}

test "a word under another question, or a shorter one, isn't accepted there" {
  expect report_on("1. AEILNOT  TOILE BILLOWY PIZZAZZ\n2. AIPZZZZ  PIZZAZZ\n3. BILLOWY") == """
    # Week 1 for Ada: 1 of 4
    # Not accepted: BILLOWY PIZZAZZ TOILE
    week 1 missed BILLOWY
    week 1 missed ELATION
    week 1 right PIZZAZZ
    week 1 missed TOENAIL

    """
}

test "letters that are asked twice give their words one result each" {
  expect report_on("1. AEILNOT  TOENAIL\n2. AEILNOT  ELATION")
    == "# Week 1 for Ada: 2 of 2\nweek 1 right ELATION\nweek 1 right TOENAIL\n"
}

test "an escape isn't printed" {
  expect report_on("1. BILLOWY  \u{1b}[2J")
    == "# Week 1 for Ada: 0 of 1\n# Not accepted: \u{fffd}[2J\nweek 1 missed BILLOWY\n"
}
