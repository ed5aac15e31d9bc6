import test_tabs { BrowserTab, TabStorageArea, css, open_tab }
import ./customer { click_each, finish_indoors, with_wall }

with test_tabs

const name_field = "Your name and phone"

// Every key and text that the page has in any of the browser's storage.
fn all_saved(tab: BrowserTab) -> List<Text> {
  TabStorageArea.all.flat_map(area => {
    tab.stored_keys(area).map(key => "{area.name} {key} {tab.stored(area, key) else ""}")
  })
}

fn has_saved(tab: BrowserTab, text: Str) -> Bool { all_saved(tab).any(it => it.contains(text)) }

fn order(tab: BrowserTab) -> List<Text> {
  tab.texts(css(".customer, .note")) + [tab.texts(css("dd"))[4]]
}

const without_name: List<Text> = ["", "Note: drip edge to the street", "3 pieces"]

fn cap_for_ann() -> BrowserTab {
  tab = with_wall(length: "30")
  click_each(tab, ["Place", "Indoors", "Name", "One more", "One more"])
  tab.type(name_field, "Ann Lee 555-0142")
  tab.type("Anything else the shop should know?", "drip edge to the street")
  tab
}

test "a name lasts from step to step, but only the other answers outlast a reload" {
  tab = cap_for_ann()
  click_each(tab, ["Next", "Wall", "Sheet"])
  expect order(tab) == ["Ann Lee 555-0142", "Note: drip edge to the street", "3 pieces"]
  expect has_saved(tab, "to the street") and not has_saved(tab, each("Ann", "555"))

  tab.reload()
  expect order(tab) == without_name
}

test "the Name step comes back with its field empty" {
  tab = cap_for_ann()
  tab.reload()
  expect tab.value(name_field) == "" and tab.texts(css("output")) == ["3"]
}

test "a new job has no name" {
  tab = cap_for_ann()
  click_each(tab, ["New job", "Clear it all", "Cap a wall"])
  tab.type("Wall width", "6")
  tab.type("Wall length", "30")
  finish_indoors(tab)
  expect order(tab) == ["", "1 piece"]
}

// Ann's cap as earlier versions saved it, but for the start, which says which version that was.
const old_answers = `"purpose":"cap","cap":{"wall_width":"7 5/8","wall_length":"30"},`
  + `"place":"indoors","quantity":3,"customer":"Ann Lee 555-0142",`
  + `"note":"drip edge to the street"}`

test "answers that an earlier version saved open without their name, which is erased" {
  tab = open_tab("/?step=sheet")
  tab.store(:session, "answers", each(`{`, `{"stet_version":2,`) + old_answers, is_heard: false)
  for _ in 0..2 {
    tab.reload()
    expect order(tab) == without_name
    expect has_saved(tab, "to the street") and not has_saved(tab, "Ann")
  }
}
