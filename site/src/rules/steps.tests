test "an outdoor liner's path" {
  expect path(Answers { purpose: :liner, place: :outdoors })
    == [:purpose, :opening, :clearance, :metal, :place, :finish, :joints, :customer, :sheet]
}

test "nobody gets past a step that needs an answer" {
  var answers = Answers {}
  expect reachable(answers) == [:purpose]
  answers.give(:purpose(:guard))
  expect reachable(answers) == [:purpose, :corner]
  answers.give(:measure(:corner_height, "4 ft"))
  expect reachable(answers) == [:purpose, :corner]
  answers.give(:corner(:inside_wide))
  expect reachable(answers) == [:purpose, :corner, :wings, :metal, :place]
}

test "the steps ask for just the measures that the job needs" (
  chosen: Answers,
  purpose: Purpose,
  left_out: Measure,
) {
  var answers = Answers { ..chosen, purpose, place: :indoors }
  for measure in Measure.all {
    answers.give(:measure(measure, if measure == left_out { "" } else { "5" }))
  }

  expect reachable(answers).has(:sheet) == (answers.job() is not none)
}
