import ./inches { Inches, read_length, sixteenth }
import ./orders { AnySize, Order, Small, Wide, run_of, width_of, with_every_size }
import ./questions { DripSize, Measure, Purpose }
import ./reading { remedies, titles }
import ./samples { of_length, recess, strapped, wall, with_lips }

test "a job that can be bent needs no advice" { expect advise(wall("8", "3", drips: :both)) == [] }

const allows_for_strap = " That allows for the strap, which butted joints don't need."
const allows_for_plate = " That allows for the end plate, which open ends don't need."

test "short legs under an end plate are told the cover that gets a sheet" {
  low = strapped(wall("7 5/8", "1/4", drips: :both)).after(:ends(:one_closed))
  range = "Cover down each face: 1 15/16 in or more would work, up to 15 1/2 in.{allows_for_plate}"
  expect titles(low) == ["The legs are too short to bend", "The end plate is too small to bend"]
  expect remedies(low) == [range, range]
  expect low.after(:measure(:cover, each("1 15/16", "15 1/2"))).sheet() is not none
}

test "a plate that's too small both ways is told both sizes" {
  small = strapped(wall("1", "1", drips: :both)).after(:ends(:one_closed))
  expect remedies(small) == [
    "Wall width: 1 11/16 in is needed. Cover down each face: 1 15/16 in is needed."
      + allows_for_plate,
  ]

  enlarged = small.after(:measure(:wall_width, "1 11/16")).after(:measure(:cover, "1 15/16"))
  expect remedies(enlarged) == []
}

test "advice that a strap narrows says so, and other advice doesn't mention it" {
  expect remedies(strapped(wall("7 5/8", "1/4")))
    == ["Cover down each face: 3/8 in or more would work, up to 15 1/2 in."]
  expect remedies(strapped(wall("41 3/4", "1/4")))
    == ["Cover down each face: 3/8 in or more would work, up to 2 7/8 in.{allows_for_strap}"]
  expect remedies(strapped(wall("41 3/4", "4")))[0]
    .ends_with("each face to 2 7/8 in would make room.{allows_for_strap}")
  expect remedies(strapped(wall("47", "1/4")))[0].ends_with("wouldn't be enough.{allows_for_strap}")
  expect remedies(strapped(recess("2", each("3 1/2", "4"))))[0]
    .ends_with("we can line is 3 3/16 in.{allows_for_strap}")
}

test "advice on another problem says when a strap or a plate would still block the sheet" {
  low = strapped(wall("7 5/8", "1", drips: :both)).after(:ends(:one_closed))
  expect remedies(low.after(:stock(:galvanized_16)))[0]
    == "Drip edge size: 3/4 in or more would work, up to 1 in. "
      + "With no other change, the end plate would block the sheet."

  stub = of_length(wall("41 3/4", "3"), "1")
  expect remedies(stub) == ["A run of 2 in or more would work."]
  expect remedies(stub.after(:place(:outdoors)))[0]
    .ends_with("If it's long enough to have joints, the strap would block the sheet.")

  expect remedies(strapped(with_lips(recess("2", "3 1/2"), "1/8")))[0]
    .ends_with("no size would do while the strap is this deep.{allows_for_strap}")
}

// How far the blank is from a sheet's width, to either side.
type Spare = Inches where -1 <= it <= 4

test "a customer who does just what the advice says gets a sheet" (
  order: Order,
  purpose: Purpose,
  size: Small,
  spare: Spare,
) {
  var answers = with_every_size(order.answers(purpose), size).after(:place(:indoors))
  (run, width) = (run_of(purpose), width_of(purpose))
  blank = answers.job()?.blank_length() else panic("everything has been measured")
  wide = 48 - spare - blank + size
  answers.give(:measure(width, "{wide}"))

  // The spare metal can only be used once, so at most one part takes its greatest size.
  takes_the_most = each(false, true)
  for i, advice in advise(answers) {
    words = advice.remedy
    if quoted(words, "A run of ", " or more") is some(length) {
      answers.give(:measure(run, length))
    }

    if (quoted(words, "then it's ", " too wide") else quoted(words, "", " has to come off"))
        is some(excess) {
      answers.give(:measure(width, "{wide - read_length(excess)}"))
    }

    (question, some(rest)) = words.cut(':') else continue
    least = least_advised(rest)
    most = quoted(rest, "up to ", " in") else least
    fill_in(edit answers, question, if takes_the_most and i == 0 { most } else { least })
  }

  expect answers.sheet() is not none
}

test "advice on a wide blank leads to a sheet for the same object, if any cover would" (
  order: Order,
  purpose: Purpose,
  width: Wide,
  small: Small,
  large: AnySize,
) {
  var answers = order.answers(purpose).after(:place(:indoors))
  cover = each(Inches(small), Inches(large))
  for measure in Measure.all {
    size: Inches = match measure {
      :wall_width | :opening | :left_cover => width
      else => if measure.is_fact { 3 } else { cover }
    }

    answers.give(:measure(measure, "{size}"))
  }

  is_possible = some_cover_fits(answers)
  told = remedies(answers)
  for words in told {
    if words.cut(':') is (question, some(rest)) {
      fill_in(edit answers, question, least_advised(rest))
    }

    make_room(edit answers, words)
  }

  expect (answers.sheet() is not none) == is_possible
  expect told.all(words => words.contains("would ") == is_possible)
}

// With no drip edges or lips, tries the customer's own cover, the least ones, and then each
// sixteenth up to 2 in, which suits any stock and end plate.
fn some_cover_fits(answers: Answers) -> Bool {
  var plain = answers.after(:drips(:neither)).after(:rim(:flush))
  if cuts(plain).any(cut => cut.sheet() is not none) { return true }
  for marks in 1..=32 {
    for measure in Measure.all.filter(it => not it.is_fact) {
      plain.give(:measure(measure, "{sixteenth * marks}"))
    }

    if plain.sheet() is not none { return true }
  }

  false
}

// The least cover that a cap's legs, its plate or a liner's lips can have, by the shop's rules.
fn least_covers(answers: Answers) -> List<Inches> {
  (grip, thickness) = (answers.stock.least_flange, answers.stock.thickness)
  [grip - thickness, 1.9375 - thickness * 2, grip - thickness - answers.liner.clearance.gap]
}

// The answers with their own cover or less, each with and without their edges.
fn cuts(answers: Answers) -> List<Answers> {
  covered = least_covers(answers).map(size => {
    var cut = answers
    for measure in Measure.all.filter(it => not it.is_fact) {
      if answers.length(measure) is some(own) and own > size {
        cut.give(:measure(measure, "{size}"))
      }
    }

    cut
  })

  ([answers] + covered).flat_map(it => [it, it.after(:drips(:neither)).after(:rim(:flush))])
}

// How much a size is over a limit.
type Slack = Inches where 0 <= it <= 0.125

test "cuts are never said to be too little when one gets a sheet, however narrowly" (
  order: Order,
  slack: Slack,
  spare: Slack,
) {
  purpose = each(Purpose.cap, Purpose.liner)
  var answers = order.answers(purpose).after(:place(:indoors))
  least_depths = [answers.stock.least_flange, answers.stock.thickness + 2.0625]
  answers.give(:measure(:depth, "{least_depths[Int(answers.ends() != :both_open)] + slack}"))

  // Widen the object until one of the cuts only just fits a sheet.
  width = width_of(purpose)
  job = cuts(answers)[each(0..8)].job() else panic("everything has been measured")
  given = answers.length(width) else panic("everything has been measured")
  wide = given + 48 - job.widest_blank() - spare
  if wide < sixteenth { return }
  answers.give(:measure(width, "{wide}"))

  if cuts(answers).any(cut => cut.sheet() is not none) {
    expect not remedies(answers).any(words => words.contains("wouldn't be enough"))
  }
}

fn make_room(edit answers: Answers, words: Str) {
  if words.contains("off the drip edges") { answers.give(:drips(:neither)) }
  if words.contains("off the lips") { answers.give(:rim(:flush)) }
  for measure in Measure.all.filter(it => not it.is_fact) {
    (_, some(rest)) = words.cut_text("the {measure.label.lower_ascii()}") else continue
    answers.give(:measure(measure, quoted(rest, " to ", " would") else panic("no size is advised")))
  }
}

fn least_advised(words: Str) -> Str {
  quoted(words.strip_prefix(" only") else words, " ", " in") else panic("no size is advised")
}

fn quoted(words: Str, before: Str, after: Str) -> Str? {
  rest = if before.is_empty() { words } else { try words.cut_text(before).1 }
  (inside, some(_)) = rest.cut_text(after) else return none
  inside
}

fn fill_in(edit answers: Answers, question: Str, size: Str) {
  if Measure.all.first_where(it => it.label == question) is some(measure) {
    answers.give(:measure(measure, size))
  } else {
    length = read_length(size)
    drip =
      DripSize.all.first_where(it => it.length == length) else panic("that size isn't on offer")
    answers.give(:drip_size(drip))
  }
}

test "no size is said to work that a strap or a plate would block, unless that's said too" (
  order: Order,
) {
  set_time_limit(120s)
  answers =
    of_length(order.answers(each(Purpose.cap, Purpose.liner)), "15 ft").after(:joints(:strapped))
  for words in remedies(answers) {
    for followed in ways_to_follow(answers, words) {
      for left in followed.snags() {
        for name in ["strap", "end plate"] {
          if title(left).contains(name) {
            expect words.contains("the {name} would block the sheet")
          }
        }
      }
    }
  }
}

fn ways_to_follow(answers: Answers, words: Str) -> List<Answers> {
  if words.contains("would make room") {
    var cut = answers
    if words.cut(':') is (needed, some(size)) { fill_in(edit cut, needed, least_advised(size)) }
    make_room(edit cut, words)
    return [cut]
  }

  if quoted(words, "we can line is ", " in") is some(depth) {
    return [answers.after(:measure(:depth, depth))]
  }

  (question, some(rest)) = words.cut('.').0.cut(':') else return []
  if not rest.contains("would work") { return [] }
  least = least_advised(rest)
  [least, quoted(rest, "up to ", " in") else least].map(size => {
    var followed = answers
    fill_in(edit followed, question, size)
    followed
  })
}
