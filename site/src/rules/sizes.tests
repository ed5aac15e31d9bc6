// Advice on a flange or a run that's too short.
import ./answers { Answers }
import ./fixes { fixes_for }
import ./inches { on_tape, sixteenth }
import ./orders { Order, Small, with_every_size }
import ./questions { Purpose }
import ./reading { titles, what_would_work }
import ./resizing { measure_for }
import ./samples { of_length, recess, wall }

test "short legs are told the least cover and the most" {
  // A leg is its cover and one thickness, so 11/16 + 0.0635 just reaches the 3/4 that's needed.
  // The top is 8 1/8 inside, and the tools reach twice that.
  low = wall("8", "1/2").after(:stock(:galvanized_16))
  expect titles(low) == ["The legs are too short to bend"]
  expect what_would_work(low)
    == ["Cover down each face: 11/16 in or more would work, up to 16 1/4 in."]

  // The rest of this blank is 10.252 + 2 × 0.0635 - 2 × 0.1237, which leaves 18.9342 for each face.
  expect what_would_work(low.after(:measure(:wall_width, "10")))[0].ends_with("up to 18 7/8 in.")
}

test "a short drip edge is told the sizes on offer" {
  thick = wall("8", "3", drips: :both).after(:stock(:copper_48))
  expect titles(thick) == ["The drip edge is too short to bend"]
  expect what_would_work(thick) == ["Drip edge size: 3/4 in or more would work, up to 1 in."]
}

test "a narrow opening is told how wide it would have to be" {
  slot = recess("11/16", "1").after(:stock(:stainless_20))
  expect titles(slot) == ["The floor is too narrow to bend", "The channel is too deep to bend"]
  expect what_would_work(slot) == [
    "Opening width: 3/4 in or more would work, up to 46 3/8 in.",
    "At this opening and fit, our limit is 7/8 in deep, "
      + "and another problem keeps us from lining even that.",
  ]
}

test "a short run is told the least that leaves its clearance" {
  stub = of_length(recess("4", "1"), "2 1/8")
  expect titles(stub) == ["The piece is too short to hold"]
  expect what_would_work(stub) == ["A run of 2 1/4 in or more would work."]
}

test "a size that would take the blank past a sheet's width isn't said to work by itself" {
  // With 3/8 of cover, the blank is the wall's width and 0.8856. Only the wall could give a cut.
  expect titles(wall("47.2", "1/4")) == ["The legs are too short to bend"]
  expect what_would_work(wall("47.2", "1/4")) == [
    "Cover down each face: 3/8 in is needed, and then it's 1/8 in too wide for one sheet of metal. "
      + "Less cover or plainer edges wouldn't be enough.",
  ]

  expect what_would_work(wall("47.1145", "1/4"))[0].contains("and then it's 1/16 in too wide")
  expect what_would_work(wall("47.1144", "1/4"))
    == ["Cover down each face: only 3/8 in would work."]
  expect what_would_work(wall("46.9", "1/4"))
    == ["Cover down each face: 3/8 in or more would work, up to 7/16 in."]
}

test "two short parts aren't both promised the same spare metal" {
  // The blank is 47.4604 now. The legs need 3/8 more between them, and the drip edges 1/2.
  told = what_would_work(wall("45.4", "1/2", drips: :both).after(:stock(:galvanized_16)))
  ending =
    "it's 3/8 in too wide for one sheet of metal. Leaving off the drip edges would make room."
  expect told.size == 2 and told.all(it => it.ends_with(ending))
}

test "the size that's advised works, and a sixteenth less doesn't" (
  order: Order,
  purpose: Purpose,
  size: Small,
) {
  answers = with_every_size(order.answers(purpose), size)
  job = answers.job() else panic("everything has been measured")

  for snag in job.snags() {
    :short_flange(part) = snag else continue
    if part == :drip {
      expect fixes_for(answers, snag).any(fix => fix.answer is :drip_size(_))
      continue
    }

    measure = measure_for(part) else panic("only a drip edge has no measure")
    least = least_size(job, part) else panic("a short flange has no advice")
    expect not is_told_short(answers.after(:measure(measure, on_tape(least))), part)
    expect is_told_short(answers.after(:measure(measure, on_tape(least - sixteenth))), part)
  }
}

fn is_told_short(answers: Answers, part: Part) -> Bool {
  job = answers.job() else panic("the advice can't be typed in")
  job.snags().has(:short_flange(part)) or job.has_small_plate(part)
}
