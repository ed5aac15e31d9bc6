// What the sheet says of straps and end plates.
import test_tabs { css }
import ../customer {
  click_each, finish_indoors, open_joints_outdoors, two_closed_caps, with_recess, with_wall,
}
import ./reading { bends, column, fact, flanges, parts }

with test_tabs

test "a long outdoor cap is strapped, unless it's moved indoors or butted" {
  tab = with_wall(length: "24 ft")
  click_each(tab, ["Place", "Outdoors", "Sheet"])
  expect parts(tab) == [
    "Cap section | 2 | 14.7304 in by 96 in",
    "Last cap section | 1 | 14.7304 in by 95 1/2 in",
    "Joint strap | 2 | 15.0162 in by 6.0000 in",
  ]

  expect tab.texts(css(".summary > p"))
    == ["Leave a 1/4 in gap between sections. Both ends are open."]
  expect fact(tab, "Flat blank length")
    == ["14.7304 in", "by 96 in (last 95 1/2 in) along the bends"]
  expect fact(tab, "Make")
    == ["2 pieces of 96 in", "and 1 of 95 1/2 in", "3 are strapped together for each run"]
  expect tab.texts(css(".piece .blank .size")) == ["14.7304 flat", "96 in (last 95 1/2 in)"]
  expect [".profile", ".blank", ".bends"].all(figure => tab.count(css(".piece {figure}")) == 1)
  expect not tab.screen().contains("95.8333")
  expect tab.texts(css(".hold")) == ["Hold C at 7.7500 in INSIDE", "Hold C at 7.9302 in INSIDE"]
  expect flanges(tab, part: ".strap")[..3] == [
    "A · Front drip | 0.4886 | 0.5000",
    "B · Front leg | 3.0414 | 3.0804",
    "C · Top | 7.9302 | 7.9854",
  ]

  expect column(tab, ".strap .bends", "Mark at") == ["0.4925", "3.5404", "11.4759", "14.5238"]
  expect tab.texts(css(".strap .blank .size")) == ["15.0162 flat", "6.0000"]
  expect fact(tab, "Material", part: ".strap") == ["24 gauge galvanized steel", "0.0276 in thick"]
  expect fact(tab, "Flat blank length", part: ".strap")
    == ["15.0162 in", "by 6.0000 in along the bends"]
  expect fact(tab, "Make", part: ".strap") == ["2 straps", "1 for each gap"]
  expect fact(tab, "Use", part: ".strap") == ["Outdoors, bare metal"]

  finish_indoors(tab)
  expect parts(tab) == ["Cap section | 3 | 14.7304 in by 96 in"]
  expect tab.texts(css(".summary > p, .strap")) == ["Both ends are open."]

  open_joints_outdoors(tab)
  click_each(tab, ["Butted", "Sheet"])
  expect parts(tab) == ["Cap section | 3 | 14.7304 in by 96 in"]
  expect tab.texts(css(".summary > p")) == ["Both ends are open.", "Butted joints let water in."]
  expect not tab.screen().lower_ascii().contains("last")
}

test "a liner's strap holds its outside" {
  tab = with_recess(length: "15 ft")
  click_each(tab, ["Place", "Outdoors", "Sheet"])
  expect tab.texts(css(".strap .fit p"))
    == ["Hold B at 9.5698 in OUTSIDE", "It lies inside the liner, with 1/16 in for sealant."]
  expect column(tab, ".strap .flanges", "Outside") == ["3.9099", "9.5698", "3.9099"]

  click_each(tab, ["Clearance", "With lips", "Sheet"])
  expect tab.texts(css(".strap .hold")) == ["Hold C at 9.5698 in OUTSIDE"]
  expect column(tab, ".strap .flanges", "Outside")
    == ["1.2427", "3.9026", "9.5698", "3.9026", "1.2427"]
}

test "two closed caps have their parts counted together, and their plates hold their inside" {
  tab = two_closed_caps()
  expect parts(tab) == [
    "Cap section | 4 | 14.7304 in by 96 in",
    "Last cap section | 2 | 14.7304 in by 95 1/2 in",
    "Joint strap | 4 | 15.0162 in by 6.0000 in",
    "End plate | 4 | 9.8856 in by 4.0678 in",
  ]

  expect tab.is_visible("Leave a 1/4 in gap between sections. Both ends are closed.")
  expect fact(tab, "Make")
    == ["4 pieces of 96 in", "and 2 of 95 1/2 in", "3 are strapped together for each run"]
  expect fact(tab, "Flat blank length", part: ".plate") == ["9.8856 in", "by 4.0678 in"]
  expect fact(tab, "Make", part: ".plate") == ["4 plates", "1 for each closed end"]
  expect tab.texts(css(".plate .hold")) == ["Hold B by E at 7.9302 in by 3.0901 in INSIDE"]
  expect flanges(tab, part: ".plate") == [
    "A · Front tab | 0.9724 | 1.0000",
    "B · Width | 7.9302 | 7.9854",
    "C · Back tab | 0.9724 | 1.0000",
    "D · Top tab | 0.9724 | 1.0000",
    "E · Height | 3.0901 | 3.1177",
  ]

  expect bends(tab, part: ".plate") == [
    "A–B | 90° down | 0.0300 | 0.0499 | 0.9751",
    "B–C | 90° down | 0.0300 | 0.0499 | 0.9751",
    "D–E | 90° down | 0.0300 | 0.0499 | 0.9751",
  ]

  expect tab.texts(css(".plate .profile .letter")) == ["A", "B", "C", "D", "E"]
  expect tab.texts(css(".plate .blank text")) == [
    "A", "0.9751", "90° down", "C", "0.9751", "90° down", "D", "0.9751", "90° down",
    "B by E", "9.8856 flat", "4.0678",
  ]

  click_each(tab, ["Edges", "1 in", "Metal", "Aluminum", ".125 sheet", "Sheet"])
  expect tab.texts(css(".hold")) == [
    "Hold C at 7.7500 in INSIDE",
    "Hold C at 8.1250 in INSIDE",
    "Hold B by E at 8.1250 in by 3.1875 in INSIDE",
  ]
}

test "a closed cap gets no extra length, and the sheet says how its plates are marked" {
  tab = with_wall(length: "8 ft")
  click_each(tab, ["Place", "Indoors", "Joints", "Both closed", "Sheet"])
  expect parts(tab)
    == ["Cap section | 1 | 14.7304 in by 96 in", "End plate | 2 | 9.8856 in by 4.0678 in"]

  expect tab.texts(css(".plate .hold + p")) == [
    "Its tabs lie over the cap, with 1/16 in for sealant. Mark each bend from its own tab's edge, "
      + "and notch out the two corners between tabs to the marks.",
  ]

  expect tab.has_text(css(".small-print"), "middle of each bend, except on an end plate. Radii")
  click_each(tab, ["Joints", "Both open", "Sheet"])
  expect tab.has_text(css(".small-print"), "middle of each bend. Radii")
}

test "a liner's plate holds its outside, and stops at the rim" {
  tab = with_recess(length: "15 ft")
  open_joints_outdoors(tab)
  click_each(tab, ["One closed", "Sheet"])
  expect parts(tab) == [
    "Liner section | 1 | 17.6502 in by 90 in",
    "Last liner section | 1 | 17.6502 in by 89 1/2 in",
    "Joint strap | 1 | 17.2898 in by 6.0000 in",
    "End plate | 1 | 11.4700 in by 4.8600 in",
  ]

  expect tab.has_text(css(".joints"), "One end is closed.")
  expect tab.texts(css(".plate .hold")) == ["Hold B by E at 9.5698 in by 3.9099 in OUTSIDE"]
  expect column(tab, ".plate .bends", "From flat") == ["90° up", "90° up", "90° up"]

  click_each(tab, ["Clearance", "With lips", "Sheet"])
  expect tab.texts(css(".plate .hold")) == ["Hold B by E at 9.5698 in by 3.7849 in OUTSIDE"]
}
