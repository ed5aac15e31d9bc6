import test_tabs { BrowserTab, css }
import ../customer { click_each, finish_indoors, open_joints_outdoors, with_recess, with_wall }

with test_tabs

fn parts(tab: BrowserTab) -> List<Text> { tab.texts(css(".parts td")) }

test "a long outdoor cap is strapped, unless it's moved indoors or butted" {
  tab = with_wall(length: "24 ft")
  click_each(tab, ["Place", "Outdoors", "Sheet"])
  expect parts(tab) == [
    "Cap section", "3", "14.7304 in by 95.8333 in",
    "Joint strap", "2", "15.0162 in by 6.0000 in",
  ]

  expect tab.texts(css(".summary > p"))
    == ["Leave a 1/4 in gap between sections. Both ends are open."]
  expect tab.is_visible("3 are strapped together for each run")
  expect tab.texts(css(".hold")) == ["Hold C at 7.7500 in INSIDE", "Hold C at 7.9302 in INSIDE"]
  expect tab.texts(css(".strap .flanges td"))[..9] == [
    "A · Front drip", "0.4886", "0.5000",
    "B · Front leg", "3.0414", "3.0804",
    "C · Top", "7.9302", "7.9854",
  ]

  expect tab.texts(css(".strap .bends td:last-child")) == ["0.4925", "3.5404", "11.4759", "14.5238"]
  expect tab.texts(css(".strap .blank .size")) == ["15.0162 flat", "6.0000"]
  expect tab.texts(css(".strap dd")) == [
    "24 gauge galvanized steel", "0.0276 in thick",
    "15.0162 in", "by 6.0000 in along the bends",
    "2 straps", "1 for each gap",
    "Outdoors, bare metal",
  ]

  finish_indoors(tab)
  expect parts(tab) == ["Cap section", "3", "14.7304 in by 96.0000 in"]
  expect tab.texts(css(".summary > p, .strap")) == ["Both ends are open."]

  open_joints_outdoors(tab)
  click_each(tab, ["Butted", "Sheet"])
  expect parts(tab) == ["Cap section", "3", "14.7304 in by 96.0000 in"]
  expect tab.texts(css(".summary > p")) == ["Both ends are open.", "Butted joints let water in."]
}

test "a liner's strap holds its outside" {
  tab = with_recess(length: "15 ft")
  click_each(tab, ["Place", "Outdoors", "Sheet"])
  expect tab.texts(css(".strap .fit p"))
    == ["Hold B at 9.5698 in OUTSIDE", "It lies inside the liner, with 1/16 in for sealant."]
  expect tab.texts(css(".strap .flanges td:last-child")) == ["3.9099", "9.5698", "3.9099"]

  click_each(tab, ["Clearance", "With lips", "Sheet"])
  expect tab.texts(css(".strap .hold")) == ["Hold C at 9.5698 in OUTSIDE"]
  expect tab.texts(css(".strap .flanges td:last-child"))
    == ["1.2427", "3.9026", "9.5698", "3.9026", "1.2427"]
}
