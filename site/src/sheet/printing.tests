// How the sheet fits on paper.
import test_tabs { css }
import ../customer {
  click_each, finish_indoors, open_joints_outdoors, two_closed_caps, with_recess, with_wall,
}

with test_tabs

test "a printout has the sheet and room to sign, and none of the buttons" {
  tab = with_wall()
  finish_indoors(tab)
  expect tab.is_visible("Print") and tab.is_visible("New job") and not tab.is_visible("Bent by")
  tab.set_printing(true)
  expect not tab.is_visible("Print") and not tab.is_visible("New job") and tab.is_visible("Bent by")
}

test "in print, each part has the customer's name, and is short enough for a page" {
  set_time_limit(120s)
  tab = two_closed_caps()
  click_each(tab, ["Edges", "1 in", "Metal", "16 gauge", "Name"])
  tab.type("Your name and phone", "Rosa 555-0142")
  tab.click("Next")

  // This is a letter page, within margins of half an inch.
  tab.resize(720, 960)
  tab.set_printing(true)
  expect tab.texts(css(".part .customer")) == ["Rosa 555-0142", "Rosa 555-0142", "Rosa 555-0142"]
  expect tab.bounding_boxes(css(".part")).all(box => box.height <= 960.0)
}

test "the longest run's two lengths fit a phone, and print on one page with room to sign" {
  set_time_limit(120s)
  tab = with_recess(length: "1199 15/16")
  click_each(tab, ["With lips", "Metal", "16 gauge"])
  open_joints_outdoors(tab)
  click_each(tab, ["Butted", "Sheet"])
  tab.resize(390, 800)
  expect tab.texts(css(".blank .size")).last() == "120 in (last 119 11/16 in)"
  expect not tab.overflows_horizontally(css(".parts"))

  (drawing, label) = (tab.bounding_box(css(".blank")), tab.bounding_boxes(css(".blank .size"))[1])
  expect drawing.y <= label.y and label.y + label.height <= drawing.y + drawing.height

  tab.resize(720, 960)
  tab.set_printing(true)
  expect tab.bounding_box(css("article")).height <= 960.0
}
