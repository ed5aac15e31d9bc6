import json
import test_tabs { BrowserTab, css, open_blank_tab }
import ../customer { click_each, finish_indoors, question, with_corner, with_recess, with_wall }
import ../rules/orders { Order }
import ../rules/questions { Purpose }
import ../sheet/reading { fact }

with test_tabs

test "a drip edge that's too short for thick metal is marked, and each fix clears it" {
  tab = with_wall()
  click_each(tab, ["Next", "16 gauge"])
  expect tab.count(css(".trouble")) == 2
  expect tab.is_visible("We can't bend this yet. The red box says what would work.")
  expect tab.texts(css(".snag h2, .snag p")) == [
    "The drip edge is too short to bend",
    "To bend 16 gauge galvanized steel, we need 3/4 in to grip.",
    "Drip edge size: 3/4 in or more would work, up to 1 in.",
  ]

  tab.click(
    each(
      "Use a 3/4 in drip edge",
      "Switch to 20 gauge galvanized steel",
      "Leave off the drip edges",
    )
  )
  expect tab.count(css(".snag, .trouble, .complaint")) == 0
}

test "a fix for one wing fills in its field, and leaves the other wing's snag" {
  tab = with_corner("Tucks in, square")
  tab.type("Cover on the left wall", "1/4")
  tab.type("Cover on the right wall", "1/8")
  tab.click(css(".snag:first-child button"))
  expect tab.value("Cover on the left wall") == "3/8 in"
  expect tab.texts(css(".snag h2")) == ["The right wing is too short to bend"]
}

test "a wall that's too thin for any stock is told what would work" {
  tab = with_wall(width: "1/8")
  expect tab.is_visible("Wall width: 1 3/8 in or more would work, up to 40 7/8 in.")
  expect tab.texts(css(".snag button")) == ["Cover 1/2 in"]

  tab.click("Cover 1/2 in")
  expect tab.is_visible("Wall width: 1/4 in or more would work, up to 45 7/8 in.")
  expect tab.count(css(".snag button")) == 0
}

test "a recess that no tool reaches into gets no sheet" {
  tab = with_recess(opening: "5/8", depth: "20")
  finish_indoors(tab)
  expect question(tab) == "We can't bend this one yet"
  expect tab.texts(css(".snag h2, .snag > p")) == [
    "The channel is too deep to bend",
    "Our tools reach into a channel that's up to twice as deep as it's wide.",
    "At this opening and fit, the deepest recess that we can line is 3/4 in.",
  ]

  expect tab.count(css("article, .snag button")) == 0
}

test "a recess that's a little too deep is marked at once, and a tighter fit or lips get a sheet" {
  tab = with_recess(opening: "2", depth: "3 5/8")
  expect tab.count(css(".trouble")) == 2
  expect tab.has_text(css(".snag"), "the deepest recess that we can line is 3 1/2 in.")
  expect tab.texts(css(".snag button")) == ["Tighten the clearance to 1/16 in"]

  tab.click(each("Tighten the clearance to 1/16 in", "With lips"))
  finish_indoors(tab)
  expect question(tab) == "Your job sheet"
}

test "a thin wall's most cover gets a sheet, and a sixteenth more doesn't, in any stock" {
  tab = with_wall(width: "3/4", length: "30")
  click_each(tab, ["No drip edges", "Next", each("24 gauge", "16 gauge")])
  finish_indoors(tab)
  expect question(tab) == "We can't bend this one yet"
  expect tab.texts(css(".snag strong, .snag button"))
    == ["Cover down each face: 1 3/4 in is the most that would work.", "Cover 1 3/4 in"]

  tab.click("Cover 1 3/4 in")
  expect tab.has_text(css(".measured"), "Covers 1 3/4 in of each face.")

  tab.click("Edges")
  tab.type("Cover down each face", "1 13/16")
  tab.click("Sheet")
  expect question(tab) == "We can't bend this one yet"
}

test "short legs on a thin wall are only advised as far as the tools reach" {
  tab = with_wall(width: "3/4", length: "30")
  tab.click("No drip edges")
  tab.type("Cover down each face", "1/4")
  expect tab.texts(css(".snag strong"))
    == ["Cover down each face: 3/8 in or more would work, up to 1 3/4 in."]
}

test "a recess that's too narrow and too shallow has a box for each, and only one has a button" {
  tab = with_recess(opening: "1/2", depth: "1/4")
  expect tab.texts(css(".snag h2"))
    == ["The floor is too narrow to bend", "The sides are too short to bend"]
  expect tab.texts(css(".snag:first-child button")) == ["Tighten the clearance to 1/16 in"]
  expect tab.texts(css(".snag:last-child :is(p, button)")) == [
    "To bend 24 gauge galvanized steel, we need 3/8 in to grip.",
    "Recess depth: 3/8 in or more would work, up to 3/4 in. "
      + "That's only if the opening is 5/8 in wide.",
    caution,
    "Check your sizes, or ask at the counter about another way.",
  ]
}

test "the deepest recess is for the lips as they're chosen" {
  deepest = "At this opening and fit, the deepest recess that we can line is"
  tab = with_recess(opening: "16", depth: "32")
  tab.click("With lips")
  tab.type("Cover past each edge", "6")
  expect tab.is_visible("{deepest} 10 1/8 in.")
  tab.click("Flush")
  expect tab.is_visible("{deepest} 16 1/8 in.")
}

const caution =
  "We make it to the sizes that you give, so only change a measurement if it was wrong."

// How many times each red box has the caution.
fn cautions(tab: BrowserTab) -> List<Int> {
  tab.texts(css(".snag")).map(box => box.split_text(caution).list().size - 1)
}

test "advice to change a measurement says to do so only if it was wrong" {
  shallow = with_recess(depth: "1/4")
  expect shallow.is_visible("Recess depth: 3/8 in or more would work, up to 19 1/8 in.")
  expect cautions(shallow) == [1]

  low = with_corner("Sticks out, square")
  low.click("Corner")
  low.type("Corner height", "1")
  expect cautions(low) == [1]

  thin = with_wall(width: "1/8", length: "30")
  expect thin.texts(css(".snag h2"))
    == ["The top is too narrow to bend", "The channel is too deep to bend"]
  expect cautions(thin) == [1, 0]
}

test "advice on cover, and our limit on a deep recess, have no such caution" {
  tab = with_wall(length: "30")
  tab.type("Cover down each face", "1/4")
  expect cautions(tab) == [0]
  expect cautions(with_recess(opening: "2", depth: "3 5/8")) == [0]
}

test "a red box has the caution, once, just when it advises another size of the object" (
  order: Order,
  purpose: Purpose,
) {
  set_time_limit(120s)
  tab = open_blank_tab()
  tab.store(:session, "answers", json.encode(order.answers(purpose)))
  tab.visit("/?step=metal")

  measurements = ["Wall width: ", "Opening width: ", "Recess depth: ", "A run of "]
  expect tab.texts(css("h1")) == ["Which metal, and how thick?"]
  expect cautions(tab)
    == tab.texts(css(".snag")).map(box => Int(measurements.any(it => box.contains(it))))
}

fn lipped(opening: Str, depth: Str, ends: Str) -> BrowserTab {
  tab = with_recess(opening: opening, depth: depth, length: "8 ft")
  click_each(tab, ["With lips", "Place", "Indoors", "Joints", ends, "Sheet"])
  tab
}

test "a liner that only fits a sheet flush is told so in both boxes, each with the button" {
  (opening, depth, ends) = each(("44", "2 1/8", "One closed"), ("47 3/8", "7/16", "Both open"))
  tab = lipped(opening, depth, ends)
  boxes = tab.texts(css(".snag"))
  expect boxes.size == 2 and boxes.all(it => it.contains("Leaving off the lips would make room."))
  expect not boxes.any(it => it.contains("wouldn't be enough"))

  tab.click(css(each(".snag:first-child button", ".snag:last-child button"), text: no_lips))
  expect fact(tab, "Flat blank length") == ["47.9002 in", "by 95 3/4 in along the bends"]
}

const no_lips = "Leave off the lips"

test "a liner that's too wide even when it's flush is still told so" {
  tab = lipped("47 3/8", "2", "Both open")
  expect tab.has_text(css(".snag"), "Less cover or plainer edges wouldn't be enough.")
  expect tab.count(css(".snag button")) == 0
}

test "a small plate offers to leave off the lips, if that's enough" {
  expect lipped("10", "2", "One closed").texts(css(".snag button")) == ["Leave the ends open"]

  tab = lipped("10", "2 1/8", "One closed")
  expect tab.texts(css(".snag button")) == [no_lips, "Leave the ends open"]
  tab.click(no_lips)
  expect fact(tab, "Flat blank length") == ["13.9002 in", "by 95 3/4 in along the bends"]
  expect fact(tab, "Flat blank length", part: ".plate") == ["11.4700 in", "by 2.9850 in"]
}
