// Advice on a blank that's wider than a sheet of metal.
import ./answers { Answers }
import ./directions { directions_in, following }
import ./orders { AnySize, Order, Small, Wide, width_of }
import ./questions { Measure, Purpose }
import ./reading { reasons, titles, what_would_work }
import ./samples { corner, recess, wall, with_lips }

test "a wide blank is told how much has to come off, and where" {
  // The outsides come to 48.2356, and the deductions to 2 × 0.0499 + 2 × 0.0151.
  wide = wall("41", "3", drips: :both)
  expect titles(wide) == ["That's more than one sheet of metal"]
  expect what_would_work(wide)
    == ["1/8 in has to come off. Cutting the cover down each face to 2 15/16 in would make room."]
}

test "what has to come off allows for lengthening short legs" {
  expect reasons(wall("50", "1/4"))[1] == "Flat, it's 50.6356 in across. A sheet is 48 in."
  expect what_would_work(wall("50", "1/4"))[1..]
    == ["2 15/16 in has to come off. Less cover or plainer edges wouldn't be enough."]
}

test "a cut that's larger than the cover says what cover would do" {
  // With 3/4 drip edges, the blank is 45.5604 and the cover on each face.
  told = what_would_work(wall("44", "3", drips: :both).after(:stock(:galvanized_16)))
  expect told.size == 2 and told.all(it => it.contains("the cover down each face to 1 3/16 in"))
}

test "the advice names every change that it takes to make room" {
  // With no drip edges, the blank is 47.1356 and the cover on each face.
  expect what_would_work(wall("47", "3", drips: :both))[0]
    == "6 1/8 in has to come off. "
      + "Leaving off the drip edges and cutting the cover down each face to 3/8 in would make room."

  // The blank is the two covers and 0.0053.
  expect what_would_work(corner(:outside_square, "60", "50"))[0]
    == "62 1/16 in has to come off. Cutting the cover on the left wall "
      + "and the cover on the right wall to 23 15/16 in would make room."

  expect what_would_work(with_lips(recess("40", "4"), "50"))[0]
    .ends_with(". Leaving off the lips would make room.")
}

test "a cover between two sixteenths can fit where neither of them does" {
  cover = each("0.46", "7/16", "1/2")
  sheet = wall("46.8763", cover).after(:stock(:aluminum_040)).sheet()
  expect (sheet is not none) == (cover == "0.46")
}

test "a cut that only works between two sixteenths is advised" {
  // The legs need 0.3474 of cover, and 3/8 would take the blank to 48.0106.
  expect wall("47 1/8", "0.3474").sheet() is not none

  // The last of these is too deep as well.
  told = what_would_work(wall("47 1/8", each("3/8", "3", "100")))
  cut = "Cutting the cover down each face to 0.3474 in would make room."
  expect not told.is_empty() and told.all(it => it.ends_with(cut))
}

test "a recess that only has room to go flush isn't also told to be deeper" {
  expect what_would_work(with_lips(recess("47 3/8", "7/16"), "1")) == [
    "Recess depth: 1/2 in is needed, and then it's 2 1/16 in too wide for one sheet of metal. "
      + "Leaving off the lips would make room. The recess then needn't be any deeper.",
    "2 1/16 in has to come off. Leaving off the lips would make room.",
  ]
}

test "advice on a wide blank leads to a sheet for the same object, if any cover would" (
  order: Order,
  purpose: Purpose,
  width: Wide,
  small: Small,
  large: AnySize,
) {
  var answers = order.answers(purpose).after(:place(:indoors))
  cover = each(Inches(small), Inches(large))
  for measure in Measure.all {
    size: Inches = match measure {
      :wall_width | :opening | :left_cover => width
      else => if measure.is_fact { 3 } else { cover }
    }

    answers.give(:measure(measure, "{size}"))
  }

  is_possible = some_cover_fits(answers)
  told = what_would_work(answers)
  for words in told {
    directions = directions_in(words, purpose)
    answers = following(answers, directions.least + directions.cuts)
  }

  expect (answers.sheet() is not none) == is_possible
  expect told.all(words => words.contains("would ") == is_possible)
}

// With no drip edges or lips, tries the customer's own cover, the least ones, and then each
// sixteenth up to 2 in, which suits any stock and end plate.
fn some_cover_fits(answers: Answers) -> Bool {
  var plain = answers.after(:drips(:neither)).after(:rim(:flush))
  if cuts(plain).any(cut => cut.sheet() is not none) { return true }
  for marks in 1..=32 {
    for measure in Measure.all.filter(it => not it.is_fact) {
      plain.give(:measure(measure, "{sixteenth * marks}"))
    }

    if plain.sheet() is not none { return true }
  }

  false
}

// The least cover that a cap's legs, its plate or a liner's lips can have, by the shop's rules.
fn least_covers(answers: Answers) -> List<Inches> {
  (grip, thickness) = (answers.stock.least_flange, answers.stock.thickness)
  [grip - thickness, 1.9375 - thickness * 2, grip - thickness - answers.liner.clearance.gap]
}

// The answers with their own cover or less, each with and without their edges.
fn cuts(answers: Answers) -> List<Answers> {
  covered = least_covers(answers).map(size => {
    var cut = answers
    for measure in Measure.all.filter(it => not it.is_fact) {
      if answers.length(measure) is some(own) and own > size {
        cut.give(:measure(measure, "{size}"))
      }
    }

    cut
  })

  ([answers] + covered).flat_map(it => [it, it.after(:drips(:neither)).after(:rim(:flush))])
}

// How much a size is over a limit.
type Slack = Inches where 0 <= it <= 0.125

test "cuts are never said to be too little when one gets a sheet, however narrowly" (
  order: Order,
  slack: Slack,
  spare: Slack,
) {
  purpose = each(Purpose.cap, Purpose.liner)
  var answers = order.answers(purpose).after(:place(:indoors))
  least_depths = [answers.stock.least_flange, answers.stock.thickness + 2.0625]
  answers.give(:measure(:depth, "{least_depths[Int(answers.ends() != :both_open)] + slack}"))

  // Widen the object until one of the cuts only just fits a sheet.
  width = width_of(purpose)
  job = cuts(answers)[each(0..8)].job() else panic("everything has been measured")
  given = answers.length(width) else panic("everything has been measured")
  wide = given + 48 - job.widest_blank() - spare
  if wide < sixteenth { return }
  answers.give(:measure(width, "{wide}"))

  if cuts(answers).any(cut => cut.sheet() is not none) {
    expect not what_would_work(answers).any(words => words.contains("wouldn't be enough"))
  }
}
