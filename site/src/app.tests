import test_tabs { css, open_tab, role }
import ./customer { click_each, finish_indoors, question, with_corner, with_recess, with_wall }
import ./rules/pieces { Corner }
import ./sheet/reading { fact }

with test_tabs

test "each purpose leads to its own questions" {
  expect question(with_wall()) == "How should the edges go?"
  expect question(with_recess()) == "How close should it fit?"
  expect question(with_corner("Tucks in, wide")) == "How much wall should it cover?"
}

test "Next stays put, and points at what's missing" {
  tab = with_wall(length: "")
  expect question(tab) == "How big is the wall?"
  expect tab.texts(role(:alert)) == ["We need this measurement."]
  expect tab.is_focused("Wall length") and tab.is_disabled("Edges")
}

test "a length under 1/16 in or over 100 ft is refused, and one at either limit isn't" {
  tab = with_wall(width: "1/32", length: "100 ft 1")
  expect question(tab) == "How big is the wall?"
  expect tab.texts(css("#reading-wall_width")) == ["It has to be at least 1/16 in."]
  expect tab.texts(css("#reading-wall_length"))
    == ["That's over 100 ft. Please ask at the counter."]

  tab.type("Wall width", "1/16")
  tab.type("Wall length", "100 ft")
  tab.click("Next")
  expect question(tab) == "How should the edges go?"
}

test "half a fraction isn't a mistake until the field is left" {
  tab = open_tab("/")
  tab.click("Cap a wall")
  tab.type("Wall width", "7 5/")
  expect tab.texts(role(:alert)) == []
  tab.type("Wall length", "8 ft 6")
  expect tab.texts(role(:alert)) == ["Try it like 7 5/8, 7.625, 8 ft or 194 mm."]
  expect tab.is_visible("That's 102 in")
}

test "half a length isn't a mistake after Next was pressed too soon, either" {
  tab = with_wall(length: "")
  tab.type("Wall length", "8 f")
  expect tab.texts(role(:alert)) == []
}

test "the tape beside a field points at what was typed" {
  tab = with_wall()
  tab.type("Cover down each face", "2 1/2")
  expect tab.texts(css(".tape text")) == ["2", "3"]
  expect tab.attribute(css(".tape text", text: "2"), "x") == "-48"
}

test "a branch's answers return when the customer does" {
  tab = with_wall()
  click_each(tab, ["3/4 in", "No drip edges"])
  expect not tab.is_visible(role(:radio, "3/4 in"))

  click_each(tab, ["Job", "Line a recess"])
  expect tab.value("Opening width") == ""
  tab.type("Opening width", "12")

  click_each(tab, ["Back", "Cap a wall"])
  expect tab.value("Wall width") == "7 5/8"
  click_each(tab, ["Next", "Front only"])
  expect tab.is_checked("3/4 in")
}

test "the tablet's Back button goes back one step" {
  tab = with_wall()
  tab.back()
  expect tab.value("Wall length") == "8 ft"
  tab.forward()
  expect question(tab) == "How should the edges go?"
}

test "an address can't skip a measurement, or snatch the field away once it's begun" {
  tab = with_wall()
  tab.back()
  tab.type("Wall width", "")
  tab.forward()
  tab.type("Wall width", "1")
  expect question(tab) == "How big is the wall?"
}

test "only outdoor use leads to finishes, which are remembered" {
  tab = with_wall()
  click_each(tab, ["Place", "Next"])
  expect tab.texts(role(:alert)) == ["Please pick one."]

  click_each(tab, ["Outdoors", "Next", "Powder coat", "Harbor blue", "Back", "Indoors", "Next"])
  expect question(tab) == "How should we close it up?"

  click_each(tab, ["Back", "Outdoors", "Next"])
  expect tab.is_checked("Powder coat") and tab.is_checked("Harbor blue")
}

test "the quantity stops at one" {
  tab = with_wall()
  click_each(tab, ["Place", "Indoors", "Name", "One more"])
  expect tab.texts(css("output")) == ["2"]
  tab.click("One fewer")
  expect tab.is_disabled("One fewer")
}

test "the quantity stops at 99" {
  set_time_limit(120s)
  tab = with_wall(length: "30")
  click_each(tab, ["Place", "Indoors", "Name"])
  for _ in 1..99 { tab.click("One more") }
  expect tab.texts(css("output")) == ["99"] and tab.is_disabled("One more")
}

test "the quantity and the note follow a change of purpose" {
  tab = with_wall(length: "30")
  click_each(tab, ["Place", "Indoors", "Name", "One more", "One more"])
  tab.type("Anything else the shop should know?", "By Friday")
  click_each(tab, ["Job", "Guard a corner", "Sticks out, square"])
  tab.type("Corner height", "30")
  tab.click("Sheet")
  expect tab.texts(css("h2, .note")) == ["Corner guard", "Note: By Friday"]
  expect fact(tab, "Make") == ["3 pieces"]
  expect fact(tab, "Flat blank length") == ["4.0053 in", "by 30 in along the bends"]
}

test "going back in the history to a step that's been abandoned goes to the one before it" {
  tab = with_wall()
  click_each(tab, ["Place", "Outdoors", "Next", "Place", "Indoors"])
  tab.back()
  expect question(tab) == "Where will it live?"
}

test "each metal remembers its thickness" {
  tab = with_recess()
  click_each(tab, ["Next", "16 gauge", "Copper"])
  expect tab.is_checked("20 ounce")
  click_each(tab, ["48 ounce", "Galvanized steel"])
  expect tab.is_checked("16 gauge")
  tab.click("Copper")
  expect tab.is_checked("48 ounce")
}

test "a reload keeps the step and the answers, even those on an abandoned branch" {
  tab = with_wall()
  click_each(tab, ["Job", "Line a recess"])
  tab.type("Opening width", "9 1/")
  tab.reload()
  expect tab.value("Opening width") == "9 1/"
  click_each(tab, ["Job", "Cap a wall"])
  expect tab.value("Wall width") == "7 5/8"
}

test "the form still works if nothing can be saved" {
  tab = with_wall()
  tab.set_storage_full(true)
  tab.type("Cover down each face", "4")
  finish_indoors(tab)
  expect tab.has_text(css(".measured"), "Covers 4 in of each face")
}

test "a change that can't be saved gets a notice, and a reload goes back to what was" {
  notice = "Your changes couldn't be saved on this device."
  tab = with_wall(length: "30")
  tab.set_storage_full(true)
  expect not tab.is_visible(notice)
  tab.type("Cover down each face", "4")
  expect tab.is_visible(notice)

  tab.reload()
  expect tab.value("Cover down each face") == "3"
}

test "two tabs keep their customers apart" {
  (first, second) = (with_wall(width: "6"), with_wall(width: "9"))
  finish_indoors(first)
  finish_indoors(second)
  expect first.is_visible("Hold C at 6.1250 in INSIDE")
  expect second.is_visible("Hold C at 9.1250 in INSIDE")
}

test "New job is disabled until there's something to clear" {
  tab = open_tab("/")
  expect tab.is_disabled("New job")
  tab.click("Cap a wall")
  expect tab.is_enabled("New job")
}

test "a new job asks first, and then leaves nothing of the last customer" {
  tab = with_wall()
  finish_indoors(tab)
  click_each(tab, ["New job", "Keep this job"])
  expect question(tab) == "Your job sheet"

  click_each(tab, ["New job", "Clear it all"])
  tab.back()
  expect question(tab) == "What does your piece need to do?"
  tab.click("Cap a wall")
  expect tab.value("Wall width") == ""
}

test "random taps never break the page" {
  set_time_limit(120s)
  tab = with_wall()
  finish_indoors(tab)
  tab.run_random_steps(150)
}

test "every step fits a phone, and a tablet held either way" {
  set_time_limit(120s)
  tab = with_recess()
  tab.resize(each(390, 768, 1024), 800)
  click_each(tab, ["With lips", "Place", "Outdoors", "Next", "Powder coat"])
  for step in [
    "Job", "Opening", "Clearance", "Metal", "Place", "Finish", "Joints", "Name", "Sheet",
  ] {
    tab.click(role(:button, step))
    expect not tab.overflows_horizontally(css("html"))
  }

  expect not tab.overflows_horizontally(css(".bends"))
}

test "a height alone doesn't get past the corner, and a picked one lasts until the next job" {
  tab = open_tab("/")
  tab.click("Guard a corner")
  tab.type("Corner height", "30")
  expect tab.texts(role(:alert)) == [] and tab.count(css(".metal")) == 1
  tab.click("Next")
  expect question(tab) == "What kind of corner is it?"
  expect tab.texts(role(:alert)) == ["Please pick the kind of corner."]
  expect ["Cover", "Metal", "Place", "Name", "Sheet"].all(step => tab.is_disabled(step))

  click_each(tab, ["Back", "Cap a wall"])
  tab.type("Wall width", "8")
  tab.type("Wall length", "30")
  finish_indoors(tab)
  expect tab.is_visible("Wall cap")

  click_each(tab, ["Job", "Guard a corner"])
  expect tab.is_disabled("Sheet")
  click_each(tab, ["Next", "Tucks in, wide"])
  expect tab.texts(role(:alert)) == [] and not tab.is_disabled("Sheet")

  click_each(tab, ["Job", "Cap a wall"])
  tab.reload()
  click_each(tab, ["Job", "Guard a corner"])
  expect tab.is_checked("Tucks in, wide")

  click_each(tab, ["New job", "Clear it all", "Guard a corner"])
  expect Corner.all.all(corner => not tab.is_checked(corner.label))
  tab.reload()
  expect Corner.all.all(corner => not tab.is_checked(corner.label))
}

test "answers that were saved when a corner was always chosen keep theirs" {
  corner = each(Corner.all)
  tab = open_tab("/")
  saved = `{"purpose":"guard","place":"indoors","guard":{"corner":"`
    + corner.name
    + `","corner_height":"30","left_cover":"3","right_cover":"4"}}`
  tab.store(:session, "answers", saved)
  tab.visit("/?step=corner")
  tab.reload()
  expect tab.is_checked(corner.label)
  tab.click("Sheet")
  expect tab.has_text(
    css(".measured"),
    "30 in high. Covers 3 in on the left and 4 in on the right.",
  )
}
