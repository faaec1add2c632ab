import ./samples { english_bag, english_list }

// Returns each week's number, its new words and the answers to its quiz.
fn outline(schedule: Schedule) -> List<Text> {
  list = english_list("RETAINS\nNASTIER\nZANIEST\nQUICKLY\nJOURNAL")
  player = Player.parse("Ada", "RETAINS", list)
  plan(Syllabus.new(list, english_bag, Set()), player, schedule).map(week => {
    answers = week.questions.flat_map(question => question.answers).sorted()
    "{week.number}: {week.new_words().join(" ")} / {answers.join(" ")}"
  })
}

test "the last week has the stems that are left, and no empty week follows it" {
  expect outline(Schedule { first_week: 5, week_count: 9, stems_per_week: 2 })
    == ["5: NASTIER ZANIEST JOURNAL / JOURNAL NASTIER RETAINS ZANIEST", "6: QUICKLY / QUICKLY"]
}

test "asking for more weeks leaves the earlier ones as they were" {
  short = outline(Schedule { first_week: 1, week_count: 2, stems_per_week: 1 })
  long = outline(Schedule { first_week: 1, week_count: 3, stems_per_week: 1 })
  expect long == short + ["3: QUICKLY / QUICKLY"]
}

test "the largest schedule works" {
  most = Int.max_value()
  expect outline(Schedule { first_week: 1, week_count: most, stems_per_week: most }).size == 1
}
