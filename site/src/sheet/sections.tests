// What the sheet says of the lengths that a run is cut into.
import test_tabs { css }
import ../customer {
  click_each, finish_indoors, open_joints_outdoors, with_corner, with_recess, with_wall,
}
import ./reading { fact, parts }

with test_tabs

test "a run of one section keeps its length, which is written as it's read off a tape" {
  (typed, length) = each(("95 5/8", "95 5/8 in"), ("10 ft", "120 in"), ("2000 mm", "78.7402 in"))
  tab = with_wall(length: typed)
  finish_indoors(tab)
  expect parts(tab) == ["Cap section | 1 | 14.7304 in by {length}"]
  expect fact(tab, "Flat blank length") == ["14.7304 in", "by {length} along the bends"]
  expect fact(tab, "Make") == ["1 piece"]
  expect fact(tab, "Use") == ["Indoors"]
  expect tab.texts(css(".blank .size")) == ["14.7304 flat", length]
}

test "a cap's last section has a row of its own, whether it's longer or shorter" {
  (typed, joints, count, length, last, straps) = each(
    ("250", "Butted", 2, "83 in", "84 in", 0),
    ("250", "Strapped", 2, "83 in", "83 1/2 in", 2),
    ("7000 mm", "Butted", 2, "92 in", "91.5906 in", 0),
    ("50 ft 6 in", "Strapped", 5, "101 in", "99 3/4 in", 5),
    ("358 1/4", "Butted", 2, "120 in", "118 1/4 in", 0),
  )
  tab = with_wall(length: typed)
  open_joints_outdoors(tab)
  click_each(tab, [joints, "Sheet"])
  expect parts(tab)[..2] == [
    "Cap section | {count} | 14.7304 in by {length}",
    "Last cap section | 1 | 14.7304 in by {last}",
  ]

  strap_row: List<Text> = if straps == 0 {
    []
  } else {
    ["Joint strap | {straps} | 15.0162 in by 6.0000 in"]
  }

  expect parts(tab)[2..] == strap_row
}

test "tall guards are counted by length, with no list of parts" {
  tab = with_corner("Sticks out, square")
  tab.click("Corner")
  tab.type("Corner height", "121")
  click_each(tab, ["Place", "Outdoors", "Name", "One more", "One more", "Next"])
  expect fact(tab, "Flat blank length") == ["4.0053 in", "by 61 in (last 60 in) along the bends"]
  expect fact(tab, "Make")
    == ["3 pieces of 61 in", "and 3 of 60 in", "2 butt together for each run"]
  expect tab.texts(css(".blank .size")) == ["4.0053 flat", "61 in (last 60 in)"]
  expect tab.count(css(".parts")) == 0
}

test "the blank for four long, lipped liners is one section, with each of its own folds" {
  tab = with_recess()
  click_each(tab, ["With lips", "Opening"])
  tab.type("Recess length", "25 ft 1/4")
  click_each(tab, ["Place", "Indoors", "Name", "One more", "One more", "One more", "Next"])

  // The outsides are 1.1526, 3.9026 and 9.75 and then the same back, and each bend takes 0.0499.
  expect fact(tab, "Flat blank length") == ["19.6608 in", "by 100 in along the bends"]
  expect fact(tab, "Make") == ["12 pieces", "3 butt together for each run"]
  expect tab.texts(css(".blank .size")) == ["19.6608 flat", "100 in"]
  expect tab.texts(css(".blank .bend text"))
    == ["1.1277", "90° down", "4.9804", "90° up", "14.6805", "90° up", "18.5332", "90° down"]
  expect tab.has_text(css(".small-print"), "the K-factor is 0.42.")
  expect tab.texts(css(".hold")) == ["Hold C at 9.7500 in OUTSIDE"]
}
