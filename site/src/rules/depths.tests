import ./advice { advise }
import ./answers { Answers }
import ./directions { directions_in, following }
import ./inches { on_tape }
import ./orders { Order }
import ./questions { Measure, Purpose }
import ./reading { buttons, what_would_work }
import ./samples { corner, of_length, recess, strapped, wall, with_lips }
import ./shop { Stock }

test "twice as deep as wide is allowed and a hair more isn't, whatever the stock and edges" {
  (at_limit, measure, deeper) = each(
    (wall("3/4", "1 3/4"), Measure.cover, "1.7501"),
    (wall("3/4", "1 3/4", drips: :both).after(:drip_size(:bold)), Measure.cover, "1.7501"),
    (recess("2", "3 1/2"), Measure.depth, "3.5001"),
    (with_lips(recess("2", "3 5/8"), "1"), Measure.depth, "3.6251"),
  )
  answers = at_limit.after(:stock(each(Stock.all)))
  expect answers.sheet() is not none
  expect answers.after(:measure(measure, deeper)).snags() == [:deep_channel]
}

test "a guard has no limit on depth" {
  expect corner(:inside_square, "1/2", "40").sheet() is not none
}

test "a narrow floor is only said to work from an opening that's wide enough for its depth" {
  expect what_would_work(recess("1/2", "4")) == [
    "Opening width: 2 1/4 in or more would work, up to 40 5/16 in.",
    "At this opening and fit, our limit is 1/2 in deep, "
      + "and another problem keeps us from lining even that.",
  ]

  expect what_would_work(recess("1/4", "4"))[1]
    == "At this opening and fit, we can't line a recess of any depth."
}

test "the other problems say where no size would do" {
  ending = "is needed, but no size would do while the channel is this deep."

  // Sides of 20 need a floor of 10, and together they're more than a sheet.
  expect what_would_work(recess("1/2", "20"))[0] == "Opening width: 5/8 in {ending}"
  expect what_would_work(with_lips(recess("2", "4"), "1/8"))[0]
    == "Cover past each edge: 1/4 in {ending}"
  expect what_would_work(wall("3/4", "3", drips: :front).after(:stock(:galvanized_16)))[0]
    == "Drip edge size: 3/4 in {ending}"
  expect what_would_work(of_length(wall("3/4", "3"), "1"))[1] == "A run of 2 in or more {ending}"
}

test "a cut for a wide blank leaves the channel within reach" {
  expect what_would_work(wall("3/4", "30"))[1].ends_with("each face to 1 3/4 in would make room.")
  expect what_would_work(with_lips(recess("2", "4"), "30"))[1]
    .ends_with("wouldn't be enough, since the channel is too deep as well.")

  // Flush, this would fit a sheet, but its sides would be 19 1/8 on a floor of 9 1/2.
  hung = with_lips(recess("9 3/4", "19 1/8"), "1")
  expect what_would_work(hung)
    == ["1 11/16 in has to come off. Less cover or plainer edges wouldn't be enough."]
  expect buttons(hung) == [[]]
}

test "the greatest depth also has to come out of one sheet" {
  // The tools reach 24 1/4 and 39 1/2. The rest of these blanks is 12.1356 and 19.6502.
  expect buttons(wall("12", "30")) == [["Cover 17 7/8 in"], []]
  expect what_would_work(recess("20", "45"))[0].ends_with("we can line is 14 1/8 in.")
}

test "a size that's too deep for the customer's own wall says which wall it's for" {
  expect what_would_work(wall("1/8", "1/4"))[1]
    == "Cover down each face: 3/8 in or more would work, up to 3/4 in. "
      + "That's only if the wall is 1/4 in wide."

  told = what_would_work(wall("1/8", "30"))
  expect told[1]
    == "Cover down each face: 1/2 in is our limit on this wall, "
      + "but less cover alone wouldn't be enough."
  expect told[2].ends_with("to 3/4 in would make room. That's only if the wall is 1/4 in wide.")
}

test "the tools' limit is the strap's, when a narrow plate rules out every depth" {
  expect what_would_work(strapped(recess("2", "3 3/8")).after(:ends(:one_closed)))[0]
    .starts_with("At this opening and fit, our limit is 3 3/16 in deep, and another problem")
}

type Channel = Purpose where it != :guard

fn indoors_and_30_long(answers: Answers) -> Answers {
  of_length(answers, "30").after(:place(:indoors))
}

test "the depth that's advised is the greatest that gets a sheet, as found by trying each" (
  order: Order,
  purpose: Channel,
) {
  // These edges suit any stock, so only the depth is left to change.
  answers =
    indoors_and_30_long(order.answers(purpose)).after(:drip_size(:bold)).after(:measure(:lip, "1"))
  told = advise(answers).first_where(it => it.title.contains("too deep")) else return

  measure = if purpose == :cap { Measure.cover } else { Measure.depth }
  deepest = List
    .filled_by(24 * 16, marks => on_tape(sixteenth * marks))
    .last_where(depth => answers.after(:measure(measure, depth)).sheet() is not none)
  match deepest {
    none => expect not told.what_would_work.contains("would work")
      and not told.what_would_work.contains("can line")
    some(depth) if purpose == :cap => {
      expect told.what_would_work.ends_with(": {depth} is the most that would work.")
      expect told.fixes.map(fix => fix.label) == ["Cover {depth}"]
    }
    some(depth) => expect told.what_would_work.ends_with("we can line is {depth}.")
  }
}

test "no size or cut that's said to work is too deep, unless the words ask for a wider object" (
  order: Order,
  purpose: Channel,
) {
  answers = indoors_and_30_long(order.answers(purpose))
  for words in what_would_work(answers) {
    directions = directions_in(words, purpose)
    if not directions.is_said_to_work { continue }
    for sizes in [directions.least, directions.most] {
      // A size that comes with a cut is only said to be needed. It's the cut that's said to work.
      changes = if directions.cuts.is_empty() { sizes } else { directions.cuts }
      followed = following(answers, changes + directions.widening)
      expect followed.job() is some(job) and not job.snags().has(:deep_channel)
    }
  }
}
