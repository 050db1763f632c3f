// Ways to read the page back.
import test_tabs { BrowserTab, css }

// The text of each cell in each row of a table, joined by bars.
pub fn rows(tab: BrowserTab, table: Str) -> List<Text> {
  count = tab.count(css("{table} tbody tr:has(td)"))
  if count == 0 { return [] }
  cells = tab.texts(css("{table} tbody tr td"))
  cells.chunks(cells.size / count).map(row => row.join(" | "))
}

pub fn totals(tab: BrowserTab) -> List<Text> { tab.texts(css(".totals dd")) }

// Presses a key for each character, where a bar stands for Enter.
pub fn key_in(tab: BrowserTab, keys: Str) {
  for c in keys.chars {
    tab.press(if c == '|' { "enter" } else { "{c}" })
  }
}

pub fn grid_cell(line: Int, column: Int) -> Text {
  css(".lines tbody tr:nth-child({line} of :has(td)) td:nth-child({column})")
}

// The newest toast is drawn first.
pub fn last_toast(tab: BrowserTab) -> Text {
  (tab.texts(css(".toast")).first() else "").replace(" ×", "")
}

pub fn holds(tab: BrowserTab) -> List<Text> { tab.texts(css(".holds li")) }

// The widths of the colored lengths along a bar.
pub fn lengths(tab: BrowserTab, bar: Str) -> List<Text> {
  List.filled_by(tab.count(css("{bar} > span")), at => {
    style = tab.attribute(css("{bar} > span:nth-child({at + 1})"), "style") else ""
    style.replace("width:", "").replace(";", "").trim()
  })
}
