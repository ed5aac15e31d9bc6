// The warning about a wide bend, on the Metal step and on the sheet.
import test_tabs { css }
import ../customer { click_each, finish_indoors, question, with_corner, with_recess, with_wall }
import ../rules/shop { Stock }
import ../sheet/reading { fact }

with test_tabs

fn edge_note(radius: Str) -> Text {
  "Round off any sharp edge under a bend to a {radius} in radius, "
    + "or the piece will stand slightly off it."
}

test "a thick guard isn't said to sit flat, and its customer is warned of a sharp corner" {
  tab = with_corner("Sticks out, square")
  click_each(tab, ["Next", "Aluminum", ".125 sheet"])
  expect tab.texts(css("figcaption strong"))
    == ["Thicker metal grows away from the wall, so it covers just as much."]
  expect tab.is_visible(edge_note("1/4"))

  finish_indoors(tab)
  tab.set_printing(true)
  expect tab.is_visible(edge_note("1/4"))
  expect fact(tab, "Flat blank length") == ["3.9970 in", "by 48 in along the bends"]
}

// The stocks whose bend radius is over a sixteenth.
table radius_to_round(stock: Stock) -> Str? {
  :aluminum_125 => "1/4"
  :galvanized_16 or :aluminum_063 or :stainless_16 or :stainless_14 or :copper_48 => "1/8"
  _             => none
}

test "every piece that wraps an edge in a wide bend has the note, and no other does" {
  set_time_limit(120s)
  (choice, wraps_an_edge) = each(
    ("No drip edges", true),
    ("1 in", true),
    ("With lips", true),
    ("Flush", false),
    ("Sticks out, square", true),
    ("Sticks out, wide", true),
    ("Tucks in, square", false),
    ("Tucks in, wide", false),
  )
  tab = match choice {
    "No drip edges" | "1 in" => with_wall(width: "8")
    "With lips" | "Flush" => with_recess()
    else => with_corner(choice)
  }

  if tab.is_visible(choice) { tab.click(choice) }
  finish_indoors(tab)
  for stock in Stock.all {
    notes: List<Text> = if wraps_an_edge and radius_to_round(stock) is some(radius) {
      [edge_note(radius)]
    } else {
      []
    }

    click_each(tab, ["Metal", stock.metal.label, stock.gauge])
    expect tab.texts(css(".edge-note")) == notes
    tab.click("Sheet")
    expect question(tab) == "Your job sheet"
    expect tab.texts(css("article .edge-note")) == notes
  }
}
