import test_tabs { BrowserTab, css, open_tab }
import ../customer { click_each, with_corner, with_recess, with_wall }

with test_tabs

fn labels(tab: BrowserTab) -> List<Text> { tab.texts(css(".picture text")) }

test "the picture shows no size that the customer hasn't given" {
  tab = open_tab("/")
  tab.click("Cap a wall")
  expect labels(tab) == ["Wall ?", "Cover 3 in"]
  tab.type("Wall width", "7 5/8")
  expect labels(tab) == ["Inside 7 3/4 in", "Outside 7.8052 in", "Wall 7 5/8 in", "Cover 3 in"]
}

test "a screen reader is told the picture's sizes" {
  expect with_wall(length: "30").name_of(css(".picture"))
    == "Cross-section of your cap. Inside 7 3/4 in. Outside 7.8052 in. Wall 7 5/8 in. Cover 3 in"
}

test "a liner's picture follows its clearance and lips" {
  tab = with_recess()
  click_each(tab, ["Roomy", "With lips"])
  expect labels(tab)
    == ["Inside 9.4448 in", "Outside 9 1/2 in", "Opening 10 in", "Depth 4 in", "Cover 1 in"]
}

test "a guard's left wall is on the left" {
  tab = with_corner(each("Sticks out, square", "Tucks in, wide"))
  tab.type("Cover on the left wall", "3")
  expect labels(tab) == ["Left 3 in", "Right 2 in"]
  boxes = tab.bounding_boxes(css(".picture text"))
  expect boxes[0].x < boxes[1].x
}

test "a cap is drawn over its wall, and round both sides" {
  tab = with_wall()
  tab.click("No drip edges")
  (wall, cap) = (tab.bounding_box(css(".object")), tab.bounding_box(css(".metal")))
  expect cap.x < wall.x and wall.x + wall.width < cap.x + cap.width
  expect cap.y < wall.y < cap.y + cap.height
}

test "thicker metal grows a cap outward, and leaves its inside alone" {
  tab = with_wall()
  click_each(tab, ["No drip edges", "Next", "Aluminum"])
  (wall, thin) = (tab.bounding_box(css(".object")), tab.bounding_box(css(".metal")))

  tab.click(".125 sheet")
  expect labels(tab)[..2] == ["Inside 7 3/4 in", "Outside 8 in"]
  expect tab.bounding_box(css(".metal")).width > thin.width
  expect tab.bounding_box(css(".object")) == wall
}

test "thicker metal grows a liner inward, and leaves its outside alone" {
  tab = with_recess()
  click_each(tab, ["Next", "Aluminum"])
  thin = tab.bounding_box(css(".metal"))

  tab.click(".125 sheet")
  expect labels(tab)[..2] == ["Inside 9 1/2 in", "Outside 9 3/4 in"]
  expect tab.bounding_box(css(".metal")) == thin
}

test "the metal wears its powder coat only outdoors" {
  tab = with_wall()
  click_each(tab, ["Next", "Copper", "Next", "Outdoors", "Next", "Powder coat", "Harbor blue"])
  expect tab.attribute(css(".metal"), "fill") == "#2165c9"
  click_each(tab, ["Back", "Indoors"])
  expect tab.attribute(css(".metal"), "fill") == "#dd7a3c"
}
