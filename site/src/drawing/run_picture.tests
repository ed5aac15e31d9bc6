import test_tabs { BrowserTab, css }
import ../customer { click_each, open_joints_outdoors, with_recess, with_wall }

with test_tabs

fn drawn(tab: BrowserTab) -> List<Int> {
  ["section", "strap", "plate"].map(kind => Int(tab.count(css(".run .{kind}"))))
}

test "the picture of the run follows its joints and ends" {
  tab = if each(true, false) {
    with_wall(length: "240 1/4")
  } else {
    with_recess(length: "240 1/2")
  }

  open_joints_outdoors(tab)
  tab.click("Both closed")
  expect drawn(tab) == [2, 1, 2]
  expect tab.texts(css(".key text")) == ["2 sections", "1 strap", "2 end plates"]

  click_each(tab, ["Butted", "One closed"])
  expect drawn(tab) == [3, 0, 1]
  expect tab.texts(css(".key text")) == ["3 sections", "1 end plate"]
}

test "a screen reader is told the run's parts" {
  tab = with_wall(length: "24 ft")
  open_joints_outdoors(tab)
  tab.click("One closed")
  expect tab.name_of(css(".run")) == "Your cap from the side: 3 sections, 2 straps, 1 end plate"
}

test "a recess that its clearance uses up is still drawn" {
  tab = with_recess(length: "1/8")
  open_joints_outdoors(tab)
  expect drawn(tab) == [1, 0, 0]
  expect tab.texts(css(".run text")) == ["1 section", "Recess 1/8 in"]
}
