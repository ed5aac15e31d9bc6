// Advice as a whole, and what it says of straps and end plates. Advice on each kind of size is
// tested in sizes.tests, depths.tests and trims.tests, and the buttons in fixes.tests.
import ./directions { directions_in, following }
import ./inches { Inches }
import ./orders { Order, Small, width_of, with_every_size }
import ./questions { Purpose }
import ./reading { titles, what_would_work }
import ./samples { of_length, recess, strapped, wall, with_lips }

test "a job that can be bent needs no advice" { expect advise(wall("8", "3", drips: :both)) == [] }

const allows_for_strap = " That allows for the strap, which butted joints don't need."
const allows_for_plate = " That allows for the end plate, which open ends don't need."

test "short legs under an end plate are told the cover that gets a sheet" {
  low = strapped(wall("7 5/8", "1/4", drips: :both)).after(:ends(:one_closed))
  range = "Cover down each face: 1 15/16 in or more would work, up to 15 1/2 in.{allows_for_plate}"
  expect titles(low) == ["The legs are too short to bend", "The end plate is too small to bend"]
  expect what_would_work(low) == [range, range]
  expect low.after(:measure(:cover, each("1 15/16", "15 1/2"))).sheet() is not none
}

test "a plate that's too small both ways is told both sizes" {
  small = strapped(wall("1", "1", drips: :both)).after(:ends(:one_closed))
  expect what_would_work(small) == [
    "Wall width: 1 11/16 in is needed. Cover down each face: 1 15/16 in is needed."
      + allows_for_plate,
  ]

  enlarged = small.after(:measure(:wall_width, "1 11/16")).after(:measure(:cover, "1 15/16"))
  expect what_would_work(enlarged) == []
}

test "advice that a strap narrows says so, and other advice doesn't mention it" {
  expect what_would_work(strapped(wall("7 5/8", "1/4")))
    == ["Cover down each face: 3/8 in or more would work, up to 15 1/2 in."]
  expect what_would_work(strapped(wall("41 3/4", "1/4")))
    == ["Cover down each face: 3/8 in or more would work, up to 2 7/8 in.{allows_for_strap}"]
  expect what_would_work(strapped(wall("41 3/4", "4")))[0]
    .ends_with("each face to 2 7/8 in would make room.{allows_for_strap}")
  expect what_would_work(strapped(wall("47", "1/4")))[0]
    .ends_with("wouldn't be enough.{allows_for_strap}")
  expect what_would_work(strapped(recess("2", each("3 1/2", "4"))))[0]
    .ends_with("we can line is 3 3/16 in.{allows_for_strap}")
}

test "advice on another problem says when a strap or a plate would still block the sheet" {
  low = strapped(wall("7 5/8", "1", drips: :both)).after(:ends(:one_closed))
  expect what_would_work(low.after(:stock(:galvanized_16)))[0]
    == "Drip edge size: 3/4 in or more would work, up to 1 in. "
      + "With no other change, the end plate would block the sheet."

  stub = of_length(wall("41 3/4", "3"), "1")
  expect what_would_work(stub) == ["A run of 2 in or more would work."]
  expect what_would_work(stub.after(:place(:outdoors)))[0]
    .ends_with("If it's long enough to have joints, the strap would block the sheet.")

  expect what_would_work(strapped(with_lips(recess("2", "3 1/2"), "1/8")))[0]
    .ends_with("no size would do while the strap is this deep.{allows_for_strap}")
}

test "a strap that only blocks the top of a range is mentioned too" {
  slot = strapped(recess("2.5938", "1/16")).after(:clearance(:roomy)).after(:ends(:one_closed))
  expect what_would_work(slot.after(:stock(:aluminum_040)))[0]
    == "Recess depth: 2 1/8 in or more would work, up to 4 3/16 in. "
      + "That's only if the opening is 2 3/4 in wide. "
      + "With no other change, the strap would block the sheet. "
      + "With no other change, the end plate would block the sheet."
}

// How far the blank is from a sheet's width, to either side.
type Spare = Inches where -1 <= it <= 4

test "a customer who does just what the advice says gets a sheet" (
  order: Order,
  purpose: Purpose,
  size: Small,
  spare: Spare,
) {
  var answers = with_every_size(order.answers(purpose), size).after(:place(:indoors))
  width = width_of(purpose)
  blank = answers.job()?.blank_length() else panic("everything has been measured")
  wide = 48 - spare - blank + size
  answers.give(:measure(width, "{wide}"))

  // The spare metal can only be used once, so at most one part takes its greatest size.
  takes_the_most = each(false, true)
  for i, words in what_would_work(answers) {
    directions = directions_in(words, purpose)
    if directions.excess is some(excess) { answers.give(:measure(width, "{wide - excess}")) }
    sizes = if takes_the_most and i == 0 { directions.most } else { directions.least }
    answers = following(answers, sizes)
  }

  expect answers.sheet() is not none
}

test "no size is said to work that a strap or a plate would block, unless that's said too" (
  order: Order,
) {
  set_time_limit(120s)
  purpose = each(Purpose.cap, Purpose.liner)
  answers = of_length(order.rotated(each(0..3)).answers(purpose), "15 ft").after(:joints(:strapped))
  for words in what_would_work(answers) {
    directions = directions_in(words, purpose)
    if not directions.is_said_to_work { continue }
    for sizes in [directions.least, directions.most] {
      left = following(answers, sizes + directions.cuts).snags().map(title)
      for name in ["strap", "end plate"].filter(name => left.any(it => it.contains(name))) {
        expect words.contains("the {name} would block the sheet")
      }
    }
  }
}
