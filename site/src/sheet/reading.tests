// How the page tests read a job sheet. A part is ".piece", ".strap" or ".plate".
import test_tabs { BrowserTab, css }

// The lines under one of a part's headings, such as "Material" or "Make".
pub fn fact(tab: BrowserTab, heading: Str, part: Str = ".piece") -> List<Text> {
  index = tab.texts(css("{part} dt")).find_where(it => it.equals_no_case_ascii(heading))
    else panic("the part has no such heading")
  tab.texts(css("{part} dl > div:nth-child({index + 1}) dd"))
}
