import test_tabs { BrowserTab, TabStorageArea, css, open_tab, wait }
import ./customer { click_each, finish_indoors, with_wall }
import ./sheet/reading { fact }

with test_tabs

const name_field = "Your name and phone"

// Every key and text that the page has in any of the browser's storage.
fn all_saved(tab: BrowserTab) -> List<Text> {
  TabStorageArea.all.flat_map(area => {
    tab.stored_keys(area).map(key => "{area.name} {key} {tab.stored(area, key) else ""}")
  })
}

fn has_saved(tab: BrowserTab, text: Str) -> Bool { all_saved(tab).any(it => it.contains(text)) }

fn order(tab: BrowserTab) -> List<Text> { tab.texts(css(".customer, .note")) + fact(tab, "Make") }

const without_name: List<Text> = ["", "Note: drip edge to the street", "3 pieces"]

fn cap_for_ann() -> BrowserTab {
  tab = with_wall(length: "30")
  click_each(tab, ["Place", "Indoors", "Name", "One more", "One more"])
  tab.type(name_field, "Ann Lee 555-0142")
  tab.type("Anything else the shop should know?", "drip edge to the street")
  tab
}

test "a name lasts from step to step, but only the other answers outlast a reload" {
  tab = cap_for_ann()
  click_each(tab, ["Next", "Wall", "Sheet"])
  expect order(tab) == ["Ann Lee 555-0142", "Note: drip edge to the street", "3 pieces"]
  expect has_saved(tab, "to the street") and not has_saved(tab, each("Ann", "555"))

  tab.reload()
  expect order(tab) == without_name
}

test "the Name step comes back with its field empty" {
  tab = cap_for_ann()
  tab.reload()
  expect tab.value(name_field) == "" and tab.texts(css("output")) == ["3"]
}

test "a new job has no name" {
  tab = cap_for_ann()
  click_each(tab, ["New job", "Clear it all", "Cap a wall"])
  tab.type("Wall width", "6")
  tab.type("Wall length", "30")
  finish_indoors(tab)
  expect order(tab) == ["", "1 piece"]
}

// Ann's cap as earlier versions saved it, but for the start, which says which version that was.
const old_answers = `"purpose":"cap","cap":{"wall_width":"7 5/8","wall_length":"30"},`
  + `"place":"indoors","quantity":3,"customer":"Ann Lee 555-0142",`
  + `"note":"drip edge to the street"}`

test "answers that an earlier version saved open without their name, which is erased" {
  tab = open_tab("/?step=sheet")
  tab.store(:session, "answers", each(`{`, `{"stet_version":2,`) + old_answers, is_heard: false)
  for _ in 0..2 {
    tab.reload()
    expect order(tab) == without_name
    expect has_saved(tab, "to the street") and not has_saved(tab, "Ann")
  }
}

type Move = one_more | write_note | reload | see_sheet | pick_copper

// What's saved, and the address that the browser remembers, after each move.
fn traces(name: Str, moves: [Move]) -> List<List<Text>> {
  tab = with_wall()
  finish_indoors(tab)
  moves.map(move => {
    tab.click("Name")
    tab.type(name_field, name)
    match move {
      :one_more => tab.click("One more")
      :write_note => tab.type("Anything else the shop should know?", "By Friday")
      :reload => tab.reload()
      :see_sheet => tab.click("Next")
      :pick_copper => click_each(tab, ["Metal", "Copper"])
    }

    all_saved(tab) + [tab.address()]
  })
}

test "a customer who gives a name leaves just the same traces as one who doesn't" {
  set_time_limit(120s)
  expect traces("Ann 555", Move.all) == traces("", Move.all)
}

test "erasing an old name leaves its answers on the page, even if nothing can be saved" {
  tab = open_tab("/?step=sheet")
  tab.store(:session, "answers", `{"stet_version":2,` + old_answers, is_heard: false)
  tab.set_storage_full(true)
  tab.reload()
  wait(1s)
  expect order(tab) == without_name
}

// A slot keeps a copy of text that it couldn't read, or that lost a field when it was next saved.
test "an old name is erased wherever it was left, even if it can't be read or nothing can be saved" {
  set_time_limit(120s)
  tab = open_tab("/?step=sheet")
  key = each("answers", "answers.replaced", "answers.unread")
  start = each(`{`, `{"stet_version":2,`, `{"stet_version":99,`, `{"stock":"tin",`, "damaged")
  tab.store(:session, key, start + old_answers, is_heard: false)
  tab.set_storage_full(each(false, true))
  tab.reload()
  expect not has_saved(tab, "Ann") and not tab.screen().contains("Ann")

  tab.set_storage_full(false)
  click_each(tab, ["Job", "Line a recess"])
  expect has_saved(tab, "liner") and not has_saved(tab, "Ann")
}
