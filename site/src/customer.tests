// What the page tests' customers have in common.
import test_tabs { BrowserTab, css, open_tab }

// Each of these stops on the step after the object has been measured.
pub fn with_wall(width: Str = "7 5/8", length: Str = "8 ft") -> BrowserTab {
  tab = open_tab("/")
  tab.click("Cap a wall")
  tab.type("Wall width", width)
  tab.type("Wall length", length)
  tab.click("Next")
  tab
}

pub fn with_recess(opening: Str = "10", depth: Str = "4", length: Str = "30") -> BrowserTab {
  tab = open_tab("/")
  tab.click("Line a recess")
  tab.type("Opening width", opening)
  tab.type("Recess depth", depth)
  tab.type("Recess length", length)
  tab.click("Next")
  tab
}

pub fn with_corner(shape: Str) -> BrowserTab {
  tab = open_tab("/")
  click_each(tab, ["Guard a corner", shape])
  tab.type("Corner height", "4 ft")
  tab.click("Next")
  tab
}

pub fn two_closed_caps() -> BrowserTab {
  tab = with_wall(length: "24 ft")
  open_joints_outdoors(tab)
  click_each(tab, ["Both closed", "Next", "One more", "Next"])
  tab
}

pub fn click_each(tab: BrowserTab, labels: [Str]) {
  for label in labels { tab.click(label) }
}

pub fn finish_indoors(tab: BrowserTab) { click_each(tab, ["Place", "Indoors", "Sheet"]) }

pub fn open_joints_outdoors(tab: BrowserTab) { click_each(tab, ["Place", "Outdoors", "Joints"]) }

pub fn question(tab: BrowserTab) -> Text { tab.texts(css("h1")).join("") }
