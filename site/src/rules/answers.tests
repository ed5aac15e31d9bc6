fn measured_wall() -> Answers {
  Answers { purpose: :cap, cap: CapAnswers { wall_width: "7 5/8", wall_length: "8 ft" } }
}

test "there's no job until the object has been measured" {
  expect Answers {}.job() is none
  expect Answers { purpose: each(Purpose.all) }.job() is none
}

test "a measured wall makes a job, which gets a sheet once it has a place" {
  cap = Cap { wall_width: 7.625, cover: 3, front_drip: 0.5, back_drip: 0.5 }
  expect measured_wall().job() == Job { piece: :cap(cap), run: 96, stock: :galvanized_24 }
  expect measured_wall().sheet() is none
  expect measured_wall().after(:place(:indoors)).sheet() is not none
}

test "each measure has a place of its own" {
  measure = each(Measure.all)
  answers = Answers {}.after(:measure(measure, "17"))
  expect Measure.all.filter(it => answers.length(it) == 17) == [measure]
}

test "nonsense on an abandoned branch is kept, and doesn't hold up the job" {
  var answers = measured_wall()
  answers.give(:purpose(:liner))
  answers.give(:measure(:opening, "about so big"))
  expect answers.job() is none

  answers.give(:purpose(:cap))
  expect answers.job() == measured_wall().job()
  expect answers.typed(:opening) == "about so big"
}

test "a finish only counts outdoors" {
  painted = Answers { ..measured_wall(), place: :outdoors, coating: :powder, color: :blue }
  expect painted.job()?.setting == :outdoors(:powder(:blue))
  expect painted.after(:place(:indoors)).job()?.setting == :indoors
}

test "all that the first version saved is read as it was, but for the name" (saved: AnswersV1) {
  read = json.decode_saved<Answers>(json.encode(saved))
  nameless = json.encode(AnswersV1 { ..saved, customer: "" }).replace(`"customer":"",`, "")
  expect read.customer == "" and json.encode(read) == `{"stet_version":2,` + nameless[1..]
}
