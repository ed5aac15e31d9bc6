// What blocks the sheet, and what stays off it.
import test_tabs { css }
import ../customer {
  click_each, finish_indoors, open_joints_outdoors, question, with_recess, with_wall,
}
import ./reading { column, fact, flanges, parts }

with test_tabs

test "a short flange blocks the sheet until it's fixed" {
  tab = with_wall()
  tab.type("Cover down each face", "1/4")
  finish_indoors(tab)
  expect question(tab) == "We can't bend this one yet"
  expect tab.count(css("article")) == 0 and not tab.is_visible("Print")
  expect tab.is_visible("Cover down each face: 3/8 in or more would work, up to 15 1/2 in.")

  tab.click("Cover 3/8 in")
  expect tab.is_visible("Print")
  expect flanges(tab).has("B · Front leg | 0.3636 | 0.4026")
}

test "a plate that can't be made shows at once, and blocks the sheet until it's sorted out" {
  tab = with_wall(length: "24 ft")
  tab.type("Cover down each face", "1 1/2")
  open_joints_outdoors(tab)
  tab.click("One closed")
  expect tab.texts(css(".snag h2")) == ["The end plate is too small to bend"]
  tab.click("Sheet")
  expect tab.count(css("article")) == 0
  tab.click(each("Cover 1 15/16 in", "Leave the ends open"))
  expect tab.count(css("article")) == 1
}

test "wandering down other branches leaves no trace on the sheet" {
  tab = with_recess()
  finish_indoors(tab)
  before = tab.texts(css("article"))

  click_each(tab, ["Clearance", "With lips"])
  tab.type("Cover past each edge", "2")
  click_each(tab, ["Place", "Outdoors", "Next", "Powder coat", "Marigold", "Sheet"])
  expect tab.has_text(css(".measured"), "Lips cover 2 in past each edge.")

  click_each(tab, ["Job", "Cap a wall"])
  tab.type("Wall width", "13")
  click_each(tab, ["Job", "Line a recess", "Clearance", "Flush"])
  finish_indoors(tab)
  expect tab.texts(css("article")) == before
}

test "a lip that's unreadable or too short stops holding up the sheet once it's left off" {
  tab = with_recess()
  click_each(tab, ["Place", "Indoors", "Clearance", "With lips"])
  tab.type("Cover past each edge", each("", "about so big", "1/16"))
  expect tab.is_disabled("Sheet") or tab.is_visible("The lips are too short to bend")

  click_each(tab, ["Flush", "Sheet"])
  expect tab.is_visible("Hold B at 9.7500 in OUTSIDE")
}

test "straps and plates stay off a sheet that they don't apply to, and come back" {
  tab = with_wall(length: "24 ft")
  click_each(tab, ["Place", "Indoors", "Next", "Strapped", "Both closed", "Wall"])
  tab.type("Wall length", "8 ft")
  tab.click("Sheet")
  expect parts(tab)
    == ["Cap section | 1 | 14.7304 in by 96 in", "End plate | 2 | 9.8856 in by 4.0678 in"]
  expect ["strap", "gap"].all(word => not tab.screen().lower_ascii().contains(word))

  click_each(tab, ["Job", "Line a recess"])
  tab.type("Opening width", "10")
  tab.type("Recess depth", "4")
  tab.type("Recess length", "15 ft")
  tab.click("Sheet")
  expect parts(tab) == [
    "Liner section | 1 | 17.6502 in by 90 in",
    "Last liner section | 1 | 17.6502 in by 89 3/4 in",
  ]

  click_each(tab, ["Job", "Guard a corner", "Sticks out, square"])
  tab.type("Corner height", "12 ft")
  click_each(tab, ["Place", "Outdoors", "Sheet"])
  expect fact(tab, "Flat blank length") == ["4.0053 in", "by 72 in along the bends"]
  expect fact(tab, "Make") == ["2 pieces", "2 butt together for each run"]
  expect not tab.is_visible("Joints") and tab.count(css(".summary, .water-note")) == 0

  click_each(tab, ["Job", "Cap a wall"])
  tab.type("Wall length", "24 ft")
  finish_indoors(tab)
  tab.reload()
  expect column(tab, ".parts", "Make") == ["2", "1", "2", "2"]
}
