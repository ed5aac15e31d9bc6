import ./answers { Answer, CapAnswers, GuardAnswers, LinerAnswers }
import ./inches { Inches, read_length, sixteenth }
import ./orders { Order }
import ./pieces { Corner }
import ./questions { DripSize, Measure, Purpose }
import ./shop { Stock }

const wall = CapAnswers { wall_width: "8", wall_length: "96" }

fn told(answers: Answers) -> List<Text> {
  advise(answers).flat_map(it => [it.title, it.remedy] + it.fixes.map(fix => fix.label))
}

test "a job that can be bent needs no advice" {
  expect told(Answers { purpose: :cap, cap: wall }) == []
}

test "short legs can cover more, or be thinner" {
  // A leg is its cover and one thickness, so 11/16 + 0.0635 just reaches the 3/4 that's needed.
  // The top is 8 1/8 inside, and the tools reach twice that.
  cap = CapAnswers { ..wall, cover: "1/2", drips: :neither }
  expect told(Answers { purpose: :cap, cap, stock: :galvanized_16 }) == [
    "The legs are too short to bend",
    "Cover down each face: 11/16 in or more would work, up to 16 1/4 in.",
    "Cover 11/16 in",
    "Switch to 20 gauge galvanized steel",
  ]

  // The rest of this blank is 10.252 + 2 × 0.0635 - 2 × 0.1237, which leaves 18.9342 for each face.
  wider = CapAnswers { ..cap, wall_width: "10" }
  expect told(Answers { purpose: :cap, cap: wider, stock: :galvanized_16 })[1]
    .ends_with("up to 18 7/8 in.")
}

test "a short drip edge can be larger, thinner or left off" {
  expect told(Answers { purpose: :cap, cap: wall, stock: :copper_48 }) == [
    "The drip edge is too short to bend",
    "Drip edge size: 3/4 in or more would work, up to 1 in.",
    "Use a 3/4 in drip edge",
    "Switch to 32 ounce copper",
    "Leave off the drip edges",
  ]
}

test "a narrow opening is explained, but no button widens it" {
  liner = LinerAnswers { opening: "11/16", depth: "1", recess_length: "12" }
  expect told(Answers { purpose: :liner, liner, stock: :stainless_20 }) == [
    "The floor is too narrow to bend",
    "Opening width: 3/4 in or more would work, up to 46 3/8 in.",
    "Tighten the clearance to 1/16 in",
    "Switch to 24 gauge stainless steel",
    "The channel is too deep to bend",
    "At this opening and fit, our limit is 7/8 in deep, "
      + "and another problem keeps us from lining even that.",
    "Tighten the clearance to 1/16 in",
  ]
}

test "the other limits say what would work too" {
  // The outsides come to 48.2356, and the deductions to 2 × 0.0499 + 2 × 0.0151.
  expect told(Answers { purpose: :cap, cap: CapAnswers { ..wall, wall_width: "41" } }) == [
    "That's more than one sheet of metal",
    "1/8 in has to come off. Cutting the cover down each face to 2 15/16 in would make room.",
    "Leave off the drip edges",
  ]

  liner = LinerAnswers { opening: "4", depth: "1", recess_length: "2 1/8" }
  expect told(Answers { purpose: :liner, liner }) == [
    "The piece is too short to hold",
    "A run of 2 1/4 in or more would work.",
    "Tighten the clearance to 1/16 in",
  ]
}

fn wide_cap(wall_width: Str) -> Answers {
  Answers { purpose: :cap, cap: CapAnswers { ..wall, wall_width, cover: "1/4", drips: :neither } }
}

test "a size that would take the blank past a sheet's width isn't said to work by itself" {
  // With 3/8 of cover, the blank is the wall's width and 0.8856.
  expect told(wide_cap("47.2")) == [
    "The legs are too short to bend",
    "Cover down each face: 3/8 in is needed, and then it's 1/8 in too wide for one sheet of metal. "
      + "Less cover or plainer edges wouldn't be enough.",
  ]

  expect told(wide_cap("47.1145"))[1].contains("and then it's 1/16 in too wide")
  expect told(wide_cap("47.1144"))[1..]
    == ["Cover down each face: only 3/8 in would work.", "Cover 3/8 in"]
  expect told(wide_cap("46.9"))[1]
    == "Cover down each face: 3/8 in or more would work, up to 7/16 in."
}

test "a cover between two sixteenths can fit where neither of them does" {
  answers = wide_cap("46.8763").after(:stock(:aluminum_040)).after(:place(:indoors))
  expect answers.after(:measure(:cover, "0.46")).sheet() is not none
  expect answers.after(:measure(:cover, each("7/16", "1/2"))).sheet() is none
}

test "a cut that only works between two sixteenths is advised" {
  // The legs need 0.3474 of cover, and 3/8 would take the blank to 48.0106.
  answers = wide_cap("47 1/8").after(:place(:indoors))
  expect answers.after(:measure(:cover, "0.3474")).sheet() is not none

  // The last of these is too deep as well.
  remedies = said(answers.after(:measure(:cover, each("3/8", "3", "100"))))
  cut = "Cutting the cover down each face to 0.3474 in would make room."
  expect not remedies.is_empty() and remedies.all(it => it.ends_with(cut))
}

test "a recess that only has room to go flush isn't also told to be deeper" {
  liner = LinerAnswers { opening: "47 3/8", depth: "7/16", recess_length: "8 ft", rim: :lips }
  expect said(Answers { purpose: :liner, liner }) == [
    "Recess depth: 1/2 in is needed, and then it's 2 1/16 in too wide for one sheet of metal. "
      + "Leaving off the lips would make room. The recess then needn't be any deeper.",
    "2 1/16 in has to come off. Leaving off the lips would make room.",
  ]
}

test "a cut isn't advised where only the wall itself could give it" {
  expect not told(wide_cap("47.2"))[1].contains("would work")
}

test "a cut that's larger than the cover says what cover would do" {
  // With 3/4 drip edges, the blank is 45.5604 and the cover on each face.
  cap = CapAnswers { ..wall, wall_width: "44" }
  advice = advise(Answers { purpose: :cap, cap, stock: :galvanized_16 })
  expect advice.size == 2
  expect advice.all(it => it.remedy.contains("the cover down each face to 1 3/16 in"))
}

test "the advice names every change that it takes to make room" {
  // With no drip edges, the blank is 47.1356 and the cover on each face.
  expect told(Answers { purpose: :cap, cap: CapAnswers { ..wall, wall_width: "47" } })[1]
    == "6 1/8 in has to come off. "
      + "Leaving off the drip edges and cutting the cover down each face to 3/8 in would make room."

  // The blank is the two covers and 0.0053.
  guard = GuardAnswers {
    corner: :outside_square,
    corner_height: "48",
    left_cover: "60",
    right_cover: "50",
  }

  expect told(Answers { purpose: :guard, guard })[1]
    == "62 1/16 in has to come off. Cutting the cover on the left wall "
      + "and the cover on the right wall to 23 15/16 in would make room."

  liner = LinerAnswers { opening: "40", depth: "4", recess_length: "30", rim: :lips, lip: "50" }
  expect told(Answers { purpose: :liner, liner })[1]
    .ends_with(". Leaving off the lips would make room.")
}

test "what has to come off a wide blank allows for lengthening its short legs" {
  expect told(wide_cap("50")).last()
    == "2 15/16 in has to come off. Less cover or plainer edges wouldn't be enough."
  expect advise(wide_cap("50"))[1].reason == "Flat, it's 50.6356 in across. A sheet is 48 in."
}

test "two short parts aren't both promised the same spare metal" {
  // The blank is 47.4604 now. The legs need 3/8 more between them, and the drip edges 1/2.
  cap = CapAnswers { ..wall, wall_width: "45.4", cover: "1/2" }
  advice = advise(Answers { purpose: :cap, cap, stock: :galvanized_16 })
  expect advice.size == 2
  ending =
    "it's 3/8 in too wide for one sheet of metal. Leaving off the drip edges would make room."
  expect advice.all(it => it.remedy.ends_with(ending))
}

// Sizes near the brake's limits, so that most generated jobs have a short flange.
type Small = Inches where 0.0625 <= it <= 1.5

test "the size that's advised works, and a sixteenth less doesn't" (
  chosen: Answers,
  purpose: Purpose,
  corner: Corner,
  size: Small,
) {
  var answers = Answers { ..chosen, purpose }.after(:corner(corner))
  for measure in Measure.all { answers.give(:measure(measure, "{size}")) }
  job = answers.job() else panic("everything has been measured")

  for snag in job.snags() {
    :short_flange(part) = snag else continue
    if part == :drip {
      expect fixes_for(answers, snag).any(fix => fix.answer is :drip_size(_))
      continue
    }

    measure = measure_for(part) else panic("only a drip edge has no measure")
    least = sizes.least_size(job, part) else panic("a short flange has no advice")
    expect not is_short(answers.after(:measure(measure, on_tape(least))), part)
    expect is_short(answers.after(:measure(measure, on_tape(least - sixteenth))), part)
  }
}

fn is_short(answers: Answers, part: Part) -> Bool {
  job = answers.job() else panic("the advice can't be typed in")
  job.snags().has(:short_flange(part)) or job.has_small_plate(part)
}

// For each purpose, the question about the object's length, and one that sizes just one flange.
table run_and_width(purpose: Purpose) -> (Measure, Measure) {
  :cap   => (:wall_length, :wall_width)
  :liner => (:recess_length, :opening)
  :guard => (:corner_height, :left_cover)
}

// How far the blank is from a sheet's width, to either side.
type Spare = Inches where -1 <= it <= 4

test "a customer who does just what the advice says gets a sheet" (
  chosen: Answers,
  purpose: Purpose,
  corner: Corner,
  size: Small,
  spare: Spare,
) {
  var answers = Answers { ..chosen, purpose, place: :indoors }.after(:corner(corner))
  for measure in Measure.all { answers.give(:measure(measure, "{size}")) }
  (run, width) = run_and_width(purpose)
  blank = answers.job()?.blank_length() else panic("everything has been measured")
  wide = 48 - spare - blank + size
  answers.give(:measure(width, "{wide}"))

  // The spare metal can only be used once, so at most one part takes its greatest size.
  takes_the_most = each(false, true)
  for i, advice in advise(answers) {
    words = advice.remedy
    if quoted(words, "A run of ", " or more") is some(length) {
      answers.give(:measure(run, length))
    }

    if (quoted(words, "then it's ", " too wide") else quoted(words, "", " has to come off"))
        is some(excess) {
      answers.give(:measure(width, "{wide - read_length(excess)}"))
    }

    (question, some(rest)) = words.cut(':') else continue
    least = least_advised(rest)
    most = quoted(rest, "up to ", " in") else least
    fill_in(edit answers, question, if takes_the_most and i == 0 { most } else { least })
  }

  expect answers.sheet() is not none
}

type Wide = Inches where 38 <= it <= 48
type Cover = Inches where 0.0625 <= it <= 50

test "advice on a wide blank leads to a sheet for the same object, if any cover would" (
  chosen: Answers,
  purpose: Purpose,
  corner: Corner,
  width: Wide,
  small: Small,
  large: Cover,
) {
  var answers = Answers { ..chosen, purpose, place: :indoors }.after(:corner(corner))
  cover = each(Inches(small), Inches(large))
  for measure in Measure.all {
    size: Inches = match measure {
      :wall_width | :opening | :left_cover => width
      else => if measure.is_fact { 3 } else { cover }
    }

    answers.give(:measure(measure, "{size}"))
  }

  is_possible = some_cover_fits(answers)
  remedies = advise(answers).map(it => it.remedy)
  for words in remedies {
    if words.cut(':') is (question, some(rest)) {
      fill_in(edit answers, question, least_advised(rest))
    }

    make_room(edit answers, words)
  }

  expect (answers.sheet() is not none) == is_possible
  expect remedies.all(words => words.contains("would ") == is_possible)
}

// With no drip edges or lips, tries the customer's own cover, the least ones, and then each
// sixteenth up to 2 in, which suits any stock and end plate.
fn some_cover_fits(answers: Answers) -> Bool {
  var plain = answers.after(:drips(:neither)).after(:rim(:flush))
  if cuts(plain).any(cut => cut.sheet() is not none) { return true }
  for marks in 1..=32 {
    for measure in Measure.all.filter(it => not it.is_fact) {
      plain.give(:measure(measure, "{sixteenth * marks}"))
    }

    if plain.sheet() is not none { return true }
  }

  false
}

// The least cover that a cap's legs, its plate or a liner's lips can have, by the shop's rules.
fn least_covers(answers: Answers) -> List<Inches> {
  (grip, thickness) = (answers.stock.least_flange, answers.stock.thickness)
  [grip - thickness, 1.9375 - thickness * 2, grip - thickness - answers.liner.clearance.gap]
}

// The answers with their own cover or less, each with and without their edges.
fn cuts(answers: Answers) -> List<Answers> {
  covered = least_covers(answers).map(size => {
    var cut = answers
    for measure in Measure.all.filter(it => not it.is_fact) {
      if answers.length(measure) is some(own) and own > size {
        cut.give(:measure(measure, "{size}"))
      }
    }

    cut
  })

  ([answers] + covered).flat_map(it => [it, it.after(:drips(:neither)).after(:rim(:flush))])
}

// How much a size is over a limit.
type Slack = Inches where 0 <= it <= 0.125

test "cuts are never said to be too little when one gets a sheet, however narrowly" (
  order: Order,
  slack: Slack,
  spare: Slack,
) {
  purpose = each(Purpose.cap, Purpose.liner)
  var answers = order.answers(purpose).after(:place(:indoors))
  least_depths = [answers.stock.least_flange, answers.stock.thickness + 2.0625]
  answers.give(:measure(:depth, "{least_depths[Int(answers.ends() != :both_open)] + slack}"))

  // Widen the object until one of the cuts only just fits a sheet.
  width = run_and_width(purpose).1
  job = cuts(answers)[each(0..8)].job() else panic("everything has been measured")
  given = answers.length(width) else panic("everything has been measured")
  wide = given + 48 - job.widest_blank() - spare
  if wide < sixteenth { return }
  answers.give(:measure(width, "{wide}"))

  if cuts(answers).any(cut => cut.sheet() is not none) {
    expect not said(answers).any(words => words.contains("wouldn't be enough"))
  }
}

fn make_room(edit answers: Answers, words: Str) {
  if words.contains("off the drip edges") { answers.give(:drips(:neither)) }
  if words.contains("off the lips") { answers.give(:rim(:flush)) }
  for measure in Measure.all.filter(it => not it.is_fact) {
    (_, some(rest)) = words.cut_text("the {measure.label.lower_ascii()}") else continue
    answers.give(:measure(measure, quoted(rest, " to ", " would") else panic("no size is advised")))
  }
}

fn least_advised(words: Str) -> Str {
  quoted(words.strip_prefix(" only") else words, " ", " in") else panic("no size is advised")
}

fn quoted(words: Str, before: Str, after: Str) -> Str? {
  rest = if before.is_empty() { words } else { try words.cut_text(before).1 }
  (inside, some(_)) = rest.cut_text(after) else return none
  inside
}

fn fill_in(edit answers: Answers, question: Str, size: Str) {
  if Measure.all.first_where(it => it.label == question) is some(measure) {
    answers.give(:measure(measure, size))
  } else {
    length = read_length(size)
    drip =
      DripSize.all.first_where(it => it.length == length) else panic("that size isn't on offer")
    answers.give(:drip_size(drip))
  }
}

test "a stock that would bend a short flange is offered, in the same metal if that can be" (
  chosen: Answers,
  purpose: Purpose,
  corner: Corner,
  size: Small,
) {
  var answers = Answers { ..chosen, purpose }.after(:corner(corner))
  for measure in Measure.all { answers.give(:measure(measure, "{size}")) }
  snags = answers.snags()

  for snag in snags.filter(it => it is :short_flange(_)) {
    cures = Stock.all.filter(stock => {
      answers.after(:stock(stock)).snags().all(left => left != snag and snags.has(left))
    })

    alike = cures.filter(stock => stock.metal == answers.stock.metal)
    best = (if alike.is_empty() { cures } else { alike }).max_by(stock => stock.thickness)
    offered = fixes_for(answers, snag).first_where(fix => fix.answer is :stock(_))
    expect offered?.answer == best.map(stock => Answer.stock(stock))
    expect offered?.label == best.map(stock => "Switch to {stock.label()}")
  }
}

test "leaving off the lips is offered for short lips, short sides and a wide blank" {
  liner = LinerAnswers { opening: "10", depth: "4", recess_length: "30", rim: :lips }
  expect told(Answers { purpose: :liner, liner: LinerAnswers { ..liner, lip: "1/8" } })[2..]
    == ["Cover 1/4 in", "Leave off the lips"]
  expect told(Answers { purpose: :liner, liner: LinerAnswers { ..liner, depth: "7/16" } })[2..]
    == ["Tighten the clearance to 1/16 in", "Leave off the lips"]
  expect told(Answers { purpose: :liner, liner: LinerAnswers { ..liner, opening: "39" } })[2..]
    == ["Leave off the lips"]
}

const allows_for_strap = " That allows for the strap, which butted joints don't need."
const allows_for_plate = " That allows for the end plate, which open ends don't need."

fn said(answers: Answers) -> List<Text> { advise(answers).map(it => it.remedy) }

fn outdoor_cap(cap: CapAnswers) -> Answers { Answers { purpose: :cap, cap, place: :outdoors } }

const long_wall = CapAnswers { wall_width: "7 5/8", wall_length: "24 ft" }

test "short legs under an end plate are told the cover that gets a sheet" {
  answers = outdoor_cap(CapAnswers { ..long_wall, cover: "1/4", ends: :one_closed })
  range = "Cover down each face: 1 15/16 in or more would work, up to 15 1/2 in.{allows_for_plate}"
  expect told(answers) == [
    "The legs are too short to bend", range, "Cover 1 15/16 in",
    "The end plate is too small to bend", range, "Cover 1 15/16 in", "Leave the ends open",
  ]

  expect answers.after(:measure(:cover, each("1 15/16", "15 1/2"))).sheet() is not none
}

test "a plate that's too small both ways is told both sizes" {
  cap = CapAnswers { ..long_wall, wall_width: "1", cover: "1", ends: :one_closed }
  expect said(outdoor_cap(cap)) == [
    "Wall width: 1 11/16 in is needed. Cover down each face: 1 15/16 in is needed."
      + allows_for_plate,
  ]

  expect said(outdoor_cap(CapAnswers { ..cap, wall_width: "1 11/16", cover: "1 15/16" })) == []
}

test "advice that a strap narrows says so, and other advice doesn't mention it" {
  plain = CapAnswers { ..long_wall, cover: "1/4", drips: :neither }
  expect said(outdoor_cap(plain))
    == ["Cover down each face: 3/8 in or more would work, up to 15 1/2 in."]
  expect said(outdoor_cap(CapAnswers { ..plain, wall_width: "41 3/4" }))
    == ["Cover down each face: 3/8 in or more would work, up to 2 7/8 in.{allows_for_strap}"]
  expect said(outdoor_cap(CapAnswers { ..plain, wall_width: "41 3/4", cover: "4" }))[0]
    .ends_with("each face to 2 7/8 in would make room.{allows_for_strap}")
  expect said(outdoor_cap(CapAnswers { ..plain, wall_width: "47" }))[0]
    .ends_with("wouldn't be enough.{allows_for_strap}")

  liner = LinerAnswers { opening: "2", depth: each("3 1/2", "4"), recess_length: "15 ft" }
  expect said(Answers { purpose: :liner, liner, place: :outdoors })[0]
    .ends_with("we can line is 3 3/16 in.{allows_for_strap}")
}

test "advice on another problem says when a strap or a plate would still block the sheet" {
  low = CapAnswers { ..long_wall, cover: "1", ends: :one_closed }
  expect said(outdoor_cap(low).after(:stock(:galvanized_16)))[0]
    == "Drip edge size: 3/4 in or more would work, up to 1 in. "
      + "With no other change, the end plate would block the sheet."

  stub = outdoor_cap(CapAnswers { wall_width: "41 3/4", wall_length: "1", drips: :neither })
  expect said(stub.after(:place(:indoors))) == ["A run of 2 in or more would work."]
  expect said(stub)[0]
    .ends_with("If it's long enough to have joints, the strap would block the sheet.")

  liner = LinerAnswers {
    opening: "2",
    depth: "3 1/2",
    recess_length: "15 ft",
    rim: :lips,
    lip: "1/8",
  }

  expect said(Answers { purpose: :liner, liner, place: :outdoors })[0]
    .ends_with("no size would do while the strap is this deep.{allows_for_strap}")
}

// Sizes near a plate's limit and a strap's depth, or near a sheet's width.
type Modest = Inches where 1.5 <= it <= 5
type NearALimit = small(Small) | modest(Modest) | wide(Wide)

test "no size is said to work that a strap or a plate would block, unless that's said too" (
  chosen: Answers,
  drawn: [NearALimit; 3],
) {
  set_time_limit(120s)
  purpose = each(Purpose.cap, Purpose.liner)
  run = run_and_width(purpose).0
  var answers =
    Answers { ..chosen, purpose }.after(:joints(:strapped)).after(:measure(run, "15 ft"))
  for i, measure in Measure.all.filter(it => it.purpose == purpose and it != run) {
    typed = match drawn[i] {
      :small(size) => "{size}"
      :modest(size) => "{size}"
      :wide(size) => "{size}"
    }

    answers.give(:measure(measure, typed))
  }

  for words in said(answers) {
    for followed in ways_to_follow(answers, words) {
      for left in followed.snags() {
        for name in ["strap", "end plate"] {
          if title(left).contains(name) {
            expect words.contains("the {name} would block the sheet")
          }
        }
      }
    }
  }
}

fn ways_to_follow(answers: Answers, words: Str) -> List<Answers> {
  if words.contains("would make room") {
    var cut = answers
    if words.cut(':') is (needed, some(size)) { fill_in(edit cut, needed, least_advised(size)) }
    make_room(edit cut, words)
    return [cut]
  }

  if quoted(words, "we can line is ", " in") is some(depth) {
    return [answers.after(:measure(:depth, depth))]
  }

  (question, some(rest)) = words.cut('.').0.cut(':') else return []
  if not rest.contains("would work") { return [] }
  least = least_advised(rest)
  [least, quoted(rest, "up to ", " in") else least].map(size => {
    var followed = answers
    fill_in(edit followed, question, size)
    followed
  })
}
