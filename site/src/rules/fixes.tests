import ./advice { advise }
import ./inches { read_length }
import ./orders { Order, Small, with_every_size }
import ./questions { Purpose }
import ./reading { buttons, reasons, titles }
import ./samples { of_length, recess, strapped, wall, with_lips }

fn each_button_unblocks(answers: Answers) -> Bool {
  fixes = advise(answers).flat_map(it => it.fixes)
  answers.sheet() is none and fixes.all(fix => answers.after(fix.answer).sheet() is not none)
}

test "short legs can cover more, or be thinner" {
  expect buttons(wall("8", "1/2").after(:stock(:galvanized_16)))
    == [["Cover 11/16 in", "Switch to 20 gauge galvanized steel"]]
}

test "more cover is only offered where a sheet of metal has room for it" {
  expect buttons(wall("47.1144", "1/4")) == [["Cover 3/8 in"]]
  expect buttons(wall("47.2", "1/4")) == [[]]
  expect buttons(wall("50", "1/4")) == [["Cover 3/8 in"], []]
}

test "a short drip edge can be larger, thinner or left off" {
  expect buttons(wall("8", "3", drips: :both).after(:stock(:copper_48)))
    == [["Use a 3/4 in drip edge", "Switch to 32 ounce copper", "Leave off the drip edges"]]
}

test "a narrow opening or a short run can have a tighter fit, and no button enlarges the recess" {
  tighten = "Tighten the clearance to 1/16 in"
  expect buttons(recess("11/16", "1").after(:stock(:stainless_20)))
    == [[tighten, "Switch to 24 gauge stainless steel"], [tighten]]
  expect buttons(of_length(recess("4", "1"), "2 1/8")) == [[tighten]]
}

test "a wide cap can do without its drip edges" {
  expect buttons(wall("41", "3", drips: :both)) == [["Leave off the drip edges"]]
}

test "leaving off the lips is offered for short lips, short sides and a wide blank" {
  expect buttons(with_lips(recess("10", "4"), "1/8")) == [["Cover 1/4 in", "Leave off the lips"]]
  expect buttons(with_lips(recess("10", "7/16"), "1"))
    == [["Tighten the clearance to 1/16 in", "Leave off the lips"]]
  expect buttons(with_lips(recess("39", "4"), "1")) == [["Leave off the lips"]]
}

test "a liner's strap can be too deep where the liner isn't" {
  (deep, deeper) = (strapped(recess("2", "3 3/8")), strapped(recess("2", "3 1/2")))
  expect buttons(deep) == [["Tighten the clearance to 1/16 in", "Butt the joints"]]
  expect buttons(deeper) == [["Butt the joints"]]
  for answers in [deep, deeper] {
    expect titles(answers) == ["The strap is too deep to bend"] and each_button_unblocks(answers)
  }

  // The strap's floor is 1.5698, and its sides are 0.0901 less than the depth.
  expect strapped(recess("2", "3.2297")).snags() == []
  expect buttons(strapped(recess("2", "3.2298")))[0][1] == "Switch to 26 gauge galvanized steel"
}

test "a liner's strap can be too small to grip where the liner isn't" {
  expect strapped(recess("0.8052", "0.4651")).snags() == []

  narrow = strapped(recess("0.8051", "1/2"))
  expect titles(narrow) == ["The strap's floor is too narrow to bend"]
  expect buttons(narrow) == [
    ["Tighten the clearance to 1/16 in", "Switch to 26 gauge galvanized steel", "Butt the joints"],
  ]

  shallow = strapped(recess("4", "3/8"))
  expect titles(shallow) == ["The strap's sides are too short to bend"]
  expect buttons(shallow) == [["Butt the joints"]]
  expect each_button_unblocks(strapped(recess("0.8051", "0.465")).after(:clearance(:snug)))
}

test "a cap's strap can be wider than a sheet where the cap isn't" {
  wide = strapped(wall("41 3/4", "3"))
  expect titles(wide) == ["The strap is more than one sheet of metal"]
  expect reasons(wide) == ["Flat, it's 48.246 in across. A sheet is 48 in."]
  expect buttons(wide) == [["Cover 2 7/8 in", "Butt the joints"]]
  expect each_button_unblocks(strapped(wall("41 3/4", each("3", "2 15/16"))))
}

test "a cap's plate needs enough cover, or thicker metal" {
  low = strapped(wall("7 5/8", "1 1/2")).after(:ends(:one_closed))
  expect titles(low) == ["The end plate is too small to bend"]
  expect reasons(low) == ["An end plate has to be at least 2 in each way, outside."]
  expect buttons(low) == [["Cover 1 15/16 in", "Leave the ends open"]]

  // 16 gauge would do too, but it's the larger change.
  nearly = low.after(:measure(:cover, "1 7/8"))
  expect buttons(nearly)[0][1] == "Switch to 20 gauge galvanized steel"
  expect each_button_unblocks(each(low, nearly).after(:drips(:both)))
  expect low.after(:measure(:cover, "1.8823")).snags() == []
}

test "short legs under an end plate are offered the cover that suits both" {
  low = strapped(wall("7 5/8", "1/4", drips: :both)).after(:ends(:one_closed))
  expect buttons(low) == [["Cover 1 15/16 in"], ["Cover 1 15/16 in", "Leave the ends open"]]
}

test "no button widens the object for its plate" {
  expect buttons(strapped(wall("1 1/2", "3")).after(:ends(:both_closed)))
    == [["Switch to 16 gauge galvanized steel", "Leave the ends open"]]
  expect buttons(strapped(recess("2 3/8", "3")).after(:ends(:both_closed)))
    == [["Tighten the clearance to 1/16 in", "Leave the ends open"]]
}

test "no button passes a problem from the piece to its strap" {
  deep = strapped(recess("2", "3 5/8"))
  expect titles(deep) == ["The channel is too deep to bend"] and buttons(deep) == [[]]
  expect buttons(deep.after(:joints(:butted))) == [["Tighten the clearance to 1/16 in"]]
}

test "a looser fit isn't offered, though it would shorten the run until it had no joints" {
  shallow = strapped(recess("10", "7/16"), length: "10 ft 1/2")
  expect titles(shallow) == ["The strap's sides are too short to bend"]
  expect buttons(shallow) == [["Butt the joints"]]

  deep = strapped(recess("2", "3 1/2"), length: "10 ft 1/4").after(:clearance(:snug))
  expect titles(deep) == ["The strap is too deep to bend"]
  expect buttons(deep) == [["Butt the joints"]]
}

test "a looser fit isn't offered, though it would leave no channel to be too deep" {
  slot = recess("1/4", "1/4").after(:rim(:lips))
  expect titles(slot)[2..] == ["The channel is too deep to bend"]
  expect buttons(slot) == [[], [], ["Tighten the clearance to 1/16 in"]]
}

fn clears(before: Answers, after: Answers, snag: Snag) -> Bool {
  after.snags().all(left => left != snag and before.snags().has(left))
}

test "every button does what its label says" (order: Order) {
  before = order.answers(each(Purpose.all))
  for snag in before.snags() {
    for fix in fixes_for(before, snag) {
      expect is_as_labeled(fix.label, before, before.after(fix.answer))
    }
  }
}

fn is_as_labeled(label: Str, before: Answers, after: Answers) -> Bool {
  if label.strip_prefix("Tighten the clearance to ") is some(gap) {
    return after.liner.clearance.gap == read_length(gap) < before.liner.clearance.gap
  }

  if label.strip_prefix("Cover ") is some(size) {
    changed = Measure.all.filter(it => after.length(it) != before.length(it))
    return changed is [only] and not only.is_fact and after.length(only) == read_length(size)
  }

  match label {
    "Leave off the drip edges" => after.cap.drips == :neither
    "Leave off the lips" => after.liner.rim == :flush
    "Butt the joints" => after.joints() == :butted
    "Leave the ends open" => after.ends() == :both_open
    else => label == "Switch to {after.stock.label()}"
      or label == "Use a {on_tape(after.cap.drip_size.length)} drip edge"
  }
}

test "the clearance on offer is the nearest smaller one that works" (order: Order) {
  answers = order.answers(:liner)
  for snag in answers.snags().filter(it => it != :wide_blank and it != :wide_strap) {
    nearest = Clearance.all
      .filter(fit => fit.gap < answers.liner.clearance.gap)
      .filter(fit => clears(answers, answers.after(:clearance(fit)), snag))
      .max_by(fit => fit.gap)
    offer = fixes_for(answers, snag).first_where(fix => fix.answer is :clearance(_))
    expect offer?.answer == nearest.map(fit => Answer.clearance(fit))
  }
}

test "a stock that would bend a short flange is offered, in the same metal if that can be" (
  order: Order,
  purpose: Purpose,
  size: Small,
) {
  answers = with_every_size(order.answers(purpose), size)
  snags = answers.snags()

  for snag in snags.filter(it => it is :short_flange(_)) {
    cures = Stock.all.filter(stock => {
      answers.after(:stock(stock)).snags().all(left => left != snag and snags.has(left))
    })

    alike = cures.filter(stock => stock.metal == answers.stock.metal)
    best = (if alike.is_empty() { cures } else { alike }).max_by(stock => stock.thickness)
    offered = fixes_for(answers, snag).first_where(fix => fix.answer is :stock(_))
    expect offered?.answer == best.map(stock => Answer.stock(stock))
    expect offered?.label == best.map(stock => "Switch to {stock.label()}")
  }
}
