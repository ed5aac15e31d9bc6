import ./answers { CapAnswers, LinerAnswers }
import ./inches { Inches, sixteenth }
import ./questions { Measure, Purpose }

const wall = CapAnswers { wall_width: "8", wall_length: "96" }

fn told(answers: Answers) -> List<Text> {
  advise(answers).flat_map(it => [it.title, it.remedy] + it.fixes.map(fix => fix.label))
}

test "a job that can be bent needs no advice" {
  expect told(Answers { purpose: :cap, cap: wall }) == []
}

test "short legs can cover more, or be thinner" {
  // A leg is its cover and one thickness, so 11/16 + 0.0635 just reaches the 3/4 that's needed.
  // The rest of the blank is 8.252 + 2 × 0.0635 - 2 × 0.1237, which leaves 19.9342 for each face.
  cap = CapAnswers { ..wall, cover: "1/2", drips: :neither }
  expect told(Answers { purpose: :cap, cap, stock: :galvanized_16 }) == [
    "The legs are too short to bend",
    "Cover down each face: 11/16 in or more would work, up to 19 7/8 in.",
    "Cover 11/16 in",
    "Switch to 20 gauge galvanized steel",
  ]
}

test "a short drip edge can be larger, thinner or left off" {
  expect told(Answers { purpose: :cap, cap: wall, stock: :copper_48 }) == [
    "The drip edge is too short to bend",
    "Drip edge size: 3/4 in or more would work, up to 1 in.",
    "Use a 3/4 in drip edge",
    "Switch to 32 ounce copper",
    "Leave off the drip edges",
  ]
}

test "a narrow opening is explained, but no button widens it" {
  liner = LinerAnswers { opening: "11/16", depth: "1", recess_length: "12" }
  expect told(Answers { purpose: :liner, liner, stock: :stainless_20 }) == [
    "The floor is too narrow to bend",
    "Opening width: 3/4 in or more would work, up to 46 3/8 in.",
    "Tighten the clearance to 1/16 in",
    "Switch to 24 gauge stainless steel",
  ]
}

test "the other limits say what would work too" {
  // The outsides come to 48.2356, and the deductions to 2 × 0.0499 + 2 × 0.0151.
  expect told(Answers { purpose: :cap, cap: CapAnswers { ..wall, wall_width: "41" } }) == [
    "That's more than one sheet of metal",
    "1/8 in less in all would work.",
    "Leave off the drip edges",
  ]

  liner = LinerAnswers { opening: "4", depth: "1", recess_length: "2 1/8" }
  expect told(Answers { purpose: :liner, liner }) == [
    "The piece is too short to hold",
    "A run of 2 1/4 in or more would work.",
    "Tighten the clearance to 1/16 in",
  ]
}

fn wide_cap(wall_width: Str) -> Answers {
  Answers { purpose: :cap, cap: CapAnswers { ..wall, wall_width, cover: "1/4", drips: :neither } }
}

test "a size that would take the blank past a sheet's width isn't said to work by itself" {
  // With 3/8 of cover, the blank is the wall's width and 0.8856.
  expect told(wide_cap("47.2")) == [
    "The legs are too short to bend",
    "Cover down each face: 3/8 in is needed, and then it's more than one sheet of metal. "
      + "With 1/8 in less elsewhere, it would work.",
  ]

  expect told(wide_cap("47.1145"))[1].ends_with("With 1/16 in less elsewhere, it would work.")
  expect told(wide_cap("47.1144"))[1..]
    == ["Cover down each face: only 3/8 in would work.", "Cover 3/8 in"]
  expect told(wide_cap("46.9"))[1]
    == "Cover down each face: 3/8 in or more would work, up to 7/16 in."
}

test "what has to come off a wide blank allows for lengthening its short legs" {
  expect told(wide_cap("50")).last() == "2 15/16 in less in all would work."
}

test "two short parts aren't both promised the same spare metal" {
  // The blank is 47.4604 now. The legs need 3/8 more between them, and the drip edges 1/2.
  cap = CapAnswers { ..wall, wall_width: "45.4", cover: "1/2" }
  advice = advise(Answers { purpose: :cap, cap, stock: :galvanized_16 })
  expect advice.size == 2
  expect advice.all(it => it.remedy.ends_with("With 3/8 in less elsewhere, it would work."))
}

// Sizes near the brake's limits, so that most generated jobs have a short flange.
type Small = Inches where 0.0625 <= it <= 1.5

test "the size that's advised works, and a sixteenth less doesn't" (
  chosen: Answers,
  purpose: Purpose,
  size: Small,
) {
  var answers = Answers { ..chosen, purpose }
  for measure in Measure.all { answers.give(:measure(measure, "{size}")) }
  job = answers.job() else panic("everything has been measured")

  for snag in job.snags() {
    :short_flange(part) = snag else continue
    if part == :drip {
      expect fixes_for(answers, snag).any(fix => fix.answer is :drip_size(_))
      continue
    }

    measure = measure_for(part) else panic("only a drip edge has no measure")
    least = sizes.least_size(job, part) else panic("a short flange has no advice")
    expect not has_snag(answers.after(:measure(measure, on_tape(least))), snag)
    expect has_snag(answers.after(:measure(measure, on_tape(least - sixteenth))), snag)
  }
}

fn has_snag(answers: Answers, snag: Snag) -> Bool {
  (answers.job() else panic("the advice can't be typed in")).snags().has(snag)
}
