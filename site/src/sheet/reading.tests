// How the page tests read a job sheet. A part is ".piece", ".strap" or ".plate".
import test_tabs { BrowserTab, css }

// The lines under one of a part's headings, such as "Material" or "Make".
pub fn fact(tab: BrowserTab, heading: Str, part: Str = ".piece") -> List<Text> {
  tab.texts(css("{part} dl > div:nth-child({place_of(tab, "{part} dt", heading)}) dd"))
}

// The rows of the list of parts, and of a part's tables, with a bar between their cells.
pub fn parts(tab: BrowserTab) -> List<Text> { rows(tab, ".parts") }

pub fn flanges(tab: BrowserTab, part: Str = ".piece") -> List<Text> { rows(tab, "{part} .flanges") }

pub fn bends(tab: BrowserTab, part: Str = ".piece") -> List<Text> { rows(tab, "{part} .bends") }

fn rows(tab: BrowserTab, table: Str) -> List<Text> {
  List.filled_by(tab.count(css("{table} tbody tr")), i => {
    tab.texts(css("{table} tbody tr:nth-child({i + 1}) td")).join(" | ")
  })
}

pub fn column(tab: BrowserTab, table: Str, heading: Str) -> List<Text> {
  tab.texts(css("{table} td:nth-child({place_of(tab, "{table} th", heading)})"))
}

// Which of these headings is the one that's named, counting from 1 as a selector does.
fn place_of(tab: BrowserTab, headings: Str, name: Str) -> Int {
  1
    + (tab.texts(css(headings)).find_where(it => it.equals_no_case_ascii(name))
      else panic("there's no such heading"))
}
