// The job that README.md follows from start to end. If this changes, change that too.
import test_tabs { css, open_tab }
import ./customer { click_each }
import ./sheet/reading { fact, flanges }

test "Ann's cap gets the sheet that the README shows" with test_tabs {
  tab = open_tab("/")
  tab.click("Cap a wall")
  tab.type("Wall width", "7 5/8")
  tab.type("Wall length", "8 ft")
  tab.click("Next")
  expect tab.value("Cover down each face") == "3" and tab.is_checked("1/2 in")

  click_each(tab, ["Next", "16 gauge"])
  expect tab.texts(css(".snag h2, .snag strong")) == [
    "The drip edge is too short to bend",
    "Drip edge size: 3/4 in or more would work, up to 1 in.",
  ]

  click_each(tab, ["Use a 3/4 in drip edge", "Next", "Indoors", "Next", "Next"])
  tab.type("Your name and phone", "Ann Lee 555-0142")
  tab.click("Next")

  expect tab.texts(css("h2, .customer")) == ["Wall cap", "Ann Lee 555-0142"]
  expect fact(tab, "Make") == ["1 piece"]
  expect fact(tab, "Material") == ["16 gauge galvanized steel", "0.0635 in thick"]
  expect fact(tab, "Flat blank length") == ["15.1854 in", "by 96 in along the bends"]
  expect tab.texts(css(".hold, .measured")) == [
    "Hold C at 7.7500 in INSIDE",
    "Fits a wall 7 5/8 in wide and 96 in long, with 1/16 in to spare on each side. "
      + "Covers 3 in of each face, with drip edges.",
  ]

  expect flanges(tab) == [
    "A · Front drip | 0.7237 | 0.7500",
    "B · Front leg | 2.9737 | 3.0635",
    "C · Top | 7.7500 | 7.8770",
    "D · Back leg | 2.9737 | 3.0635",
    "E · Back drip | 0.7237 | 0.7500",
  ]

  expect tab.is_visible("Print") and tab.is_visible("New job")
}
