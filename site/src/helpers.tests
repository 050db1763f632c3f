// Ways to read the page back.
import test_tabs { BrowserTab, css }

// The text of each cell in each row of a table, joined by bars.
pub fn rows(tab: BrowserTab, table: Str) -> List<Text> {
  count = tab.count(css("{table} tbody tr:has(td)"))
  if count == 0 { return [] }
  cells = tab.texts(css("{table} tbody tr td"))
  cells.chunks(cells.size / count).map(row => row.join(" | "))
}

pub fn totals(tab: BrowserTab) -> List<Text> { tab.texts(css(".totals dd")) }
