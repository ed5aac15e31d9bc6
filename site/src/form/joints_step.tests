import test_tabs { BrowserTab, css, open_tab }
import ../customer { click_each, open_joints_outdoors, with_corner, with_recess, with_wall }

with test_tabs

fn last_steps(tab: BrowserTab) -> List<Text> { tab.texts(css("nav button"))[4..] }

test "caps and liners have the step just before the name, and guards don't" {
  expect last_steps(with_wall()) == ["Place", "Joints", "Name", "Sheet"]
  expect last_steps(with_recess()) == ["Place", "Joints", "Name", "Sheet"]
  expect last_steps(with_corner("Tucks in, wide")) == ["Place", "Name", "Sheet"]
}

test "joints are only asked about when the metal's run is over 120 in" {
  (is_cap, length, is_asked) = each(
    (true, "120", false),
    (true, "120 1/16", true),
    (false, "120 1/4", false),
    (false, "120 5/16", true),
  )
  tab = if is_cap { with_wall(length: length) } else { with_recess(length: length) }
  open_joints_outdoors(tab)
  expect tab.is_checked("Both open")
  expect tab.is_visible("Strapped") == is_asked
  expect tab.count(css(".water-note")) == 0
}

test "joints follow the place until they're picked, even if the pick is the default" {
  tab = with_wall(length: "24 ft")
  open_joints_outdoors(tab)
  expect tab.is_checked("Strapped")
  click_each(tab, ["Place", "Indoors", "Joints"])
  expect tab.is_checked("Butted") and tab.count(css(".water-note")) == 0

  tab.click("Butted")
  open_joints_outdoors(tab)
  expect tab.is_checked("Butted")
  expect tab.texts(css(".water-note")) == ["Butted joints let water in."]
}

test "a cap and a liner each remember their own ends and joints" {
  tab = with_wall(length: "24 ft")
  click_each(tab, ["Place", "Indoors", "Joints", "Strapped", "Both closed", "Job", "Line a recess"])
  tab.type("Opening width", "10")
  tab.type("Recess depth", "4")
  tab.type("Recess length", "15 ft")
  tab.click("Joints")
  expect tab.is_checked("Butted") and tab.is_checked("Both open")

  click_each(tab, ["One closed", "Job", "Cap a wall", "Joints"])
  tab.reload()
  expect tab.is_checked("Strapped") and tab.is_checked("Both closed")
  click_each(tab, ["Job", "Line a recess", "Joints"])
  expect tab.is_checked("Butted") and tab.is_checked("One closed")
}

test "answers that were saved before there was such a step are kept, and get its defaults" {
  tab = open_tab("/")
  saved = `"purpose":"cap","place":"outdoors","cap":{"wall_width":"9","wall_length":"24 ft"}}`
  tab.store(:session, "answers", each(`{`, `{"stet_version":2,`) + saved)
  tab.visit("/?step=joints")
  tab.reload()
  expect tab.is_checked("Strapped") and tab.is_checked("Both open")
  tab.click("Wall")
  expect tab.value("Wall width") == "9"
}
