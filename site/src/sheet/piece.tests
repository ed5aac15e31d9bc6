// What the sheet says of a cap, a liner or a guard itself.
import test_tabs { css }
import ../customer { click_each, finish_indoors, with_corner, with_recess, with_wall }
import ../rules/shop { Stock }
import ./reading { bends, column, fact, flanges }

with test_tabs

test "a painted cap for two long walls, from the first step to the last" {
  tab = with_wall(length: "15 ft")
  click_each(tab, ["Next", "Next", "Outdoors", "Next", "Powder coat", "Forest green", "Next"])
  click_each(tab, ["Butted", "Next"])
  tab.type("Your name and phone", "Rosa 555-0142")
  tab.type("Anything else the shop should know?", "By Friday")
  click_each(tab, ["One more", "Next"])

  // The metal is 0.0276 thick, which adds that much at a square bend and 0.0114 at a shallow one.
  expect flanges(tab) == [
    "A · Front drip | 0.4886 | 0.5000",
    "B · Front leg | 2.9886 | 3.0276",
    "C · Top | 7.7500 | 7.8052",
    "D · Back leg | 2.9886 | 3.0276",
    "E · Back drip | 0.4886 | 0.5000",
  ]

  // The setbacks are 0.0576 and 0.0239, and the allowances 0.0653 and 0.0327.
  expect bends(tab) == [
    "A–B | 45° up | 0.0300 | 0.0151 | 0.4925",
    "B–C | 90° down | 0.0300 | 0.0499 | 3.4876",
    "C–D | 90° down | 0.0300 | 0.0499 | 11.2429",
    "D–E | 45° up | 0.0300 | 0.0151 | 14.2380",
  ]

  expect fact(tab, "Material") == ["24 gauge galvanized steel", "0.0276 in thick"]
  expect fact(tab, "Flat blank length") == ["14.7304 in", "by 90 in along the bends"]
  expect fact(tab, "Make") == ["4 pieces", "2 butt together for each run"]
  expect fact(tab, "Use") == ["Outdoors, forest green powder coat"]
  expect tab.count(css(".part")) == 1 and tab.count(css("dt")) == 4
  expect tab.texts(css("h2, .customer, .hold, .measured, .note")) == [
    "Wall cap",
    "Rosa 555-0142",
    "Hold C at 7.7500 in INSIDE",
    "Fits a wall 7 5/8 in wide and 180 in long, with 1/16 in to spare on each side. "
      + "Covers 3 in of each face, with drip edges.",
    "Note: By Friday",
  ]
}

test "a clear-coated cap with one large drip edge" {
  tab = with_wall()
  click_each(tab, ["Front only", "1 in", "Place", "Outdoors", "Next", "Clear coat", "Sheet"])
  expect flanges(tab) == [
    "A · Front drip | 0.9886 | 1.0000",
    "B · Front leg | 2.9886 | 3.0276",
    "C · Top | 7.7500 | 7.8052",
    "D · Back leg | 3.0000 | 3.0276",
  ]

  expect tab.has_text(css(".measured"), "with a drip edge in front.")
  expect tab.is_visible("Outdoors, clear coat")
}

test "a liner's sheet holds its outside" {
  tab = with_recess()
  click_each(tab, ["Snug", "Next", "Aluminum", ".125 sheet"])
  finish_indoors(tab)

  expect flanges(tab) == [
    "A · Left side | 3.8750 | 4.0000",
    "B · Floor | 9.6250 | 9.8750",
    "C · Right side | 3.8750 | 4.0000",
  ]

  expect bends(tab)
    == ["A–B | 90° up | 0.1900 | 0.2530 | 3.8735", "B–C | 90° up | 0.1900 | 0.2530 | 13.4955"]
  expect fact(tab, "Flat blank length") == ["17.3690 in", "by 29 7/8 in along the bends"]
  expect fact(tab, "Make") == ["1 piece"]
  expect fact(tab, "Use") == ["Indoors"]
  expect tab.texts(css("h2, .fit p")) == [
    "Recess liner",
    "Hold B at 9.8750 in OUTSIDE",
    "Fits a recess 10 in wide, 4 in deep and 30 in long, "
      + "with 1/16 in of clearance at each side and end. Ends flush.",
  ]
}

test "a guard's sheet holds whichever face touches the walls" {
  tab = with_corner("Sticks out, square")
  tab.type("Cover on the left wall", "3")
  finish_indoors(tab)
  expect tab.texts(css("h2, .fit p")) == [
    "Corner guard",
    "Hold A at 3.0000 in INSIDE and B at 2.0000 in INSIDE",
    "Fits a 90° outside corner, 48 in high. Covers 3 in on the left and 2 in on the right.",
  ]

  click_each(tab, ["Corner", "Tucks in, wide", "Sheet"])
  expect tab.texts(css(".fit p")) == [
    "Hold A at 3.0000 in OUTSIDE and B at 2.0000 in OUTSIDE",
    "Fits a 135° inside corner, 48 in high. Covers 3 in on the left and 2 in on the right.",
  ]
}

test "a corner's angle doesn't decide which way it's bent" {
  (shape, corner, face, fold) = each(
    ("Sticks out, wide", "135° outside corner", "INSIDE", "45° down"),
    ("Tucks in, square", "90° inside corner", "OUTSIDE", "90° up"),
  )
  tab = with_corner(shape)
  finish_indoors(tab)
  expect tab.has_text(css(".measured"), corner)
  expect tab.texts(css(".hold")) == ["Hold A at 2.0000 in {face} and B at 2.0000 in {face}"]
  expect column(tab, ".bends", "From flat") == [fold]
}

test "every metal and thickness reaches the sheet, and leaves the size to hold alone" {
  set_time_limit(120s)
  tab = with_wall()
  tab.click("No drip edges")
  finish_indoors(tab)
  for stock in Stock.all {
    click_each(tab, ["Metal", stock.metal.label, stock.gauge, "Sheet"])
    expect fact(tab, "Material") == [stock.label(), "{stock.thickness} in thick"]
    expect tab.texts(css(".hold")) == ["Hold B at 7.7500 in INSIDE"]
    expect flanges(tab).has("B · Top | 7.7500 | {stock.thickness * 2 + 7.75}")
  }
}

test "the drawings of a lopsided piece have its figures in the right places" {
  tab = with_corner("Sticks out, square")
  tab.type("Cover on the left wall", "3")
  finish_indoors(tab)

  expect tab.texts(css(".profile text"))
    == ["A", "3.0000 inside", "3.0276 outside", "B", "2.0000 inside", "2.0276 outside"]
  expect tab.texts(css(".blank text"))
    == ["A", "B", "0", "3.0027", "90° down", "5.0053 flat", "48 in"]

  (blank, fold) = (tab.bounding_box(css(".blank rect")), tab.bounding_box(css(".blank .bend")))
  expect fold.x > blank.x + blank.width / 2.0
}
