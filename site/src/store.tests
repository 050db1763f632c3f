import test_tabs { css, open_tab }
import ./helpers { grid_cell, key_in, last_toast, rows, totals }

with test_tabs

test "undo takes back a cell at a time, and redo puts it back" {
  tab = open_tab("/")
  expect tab.is_disabled("Undo")
  tab.click(grid_cell(1, 3))
  key_in(tab, "20||30|")
  tab.press("ctrl+z")
  expect tab.texts(grid_cell(1, 7)) == ["$625.00"]
  tab.press("ctrl+z")
  expect tab.texts(grid_cell(1, 7)) == ["$1,125.00"]
  tab.press("ctrl+shift+z")
  expect tab.texts(grid_cell(1, 7)) == ["$625.00"]
}

test "undoing a posting takes the invoice out of the books and back to the grid" {
  tab = open_tab("/")
  tab.click("Post invoice")
  tab.click("Undo")
  expect last_toast(tab) == "Undid posting HP-20934."
  expect totals(tab) == ["$3,061.80", "$2,589.00", "$472.80"]
  tab.visit("/invoices")
  expect rows(tab, "main").size == 5
}

test "one Undo too many in the grid doesn't take back a payment" {
  tab = open_tab("/payments")
  tab.click("Record all $2,492.40 as paid")
  tab.click("Key")
  tab.click(grid_cell(1, 3))
  key_in(tab, "20|")
  tab.press("ctrl+z")
  tab.press("ctrl+z")
  tab.press("escape")
  tab.click("Payments")
  expect tab.texts(css(".run h3")) == ["$2,492.40 on 2027-03-01", "$1,825.00 on 2027-02-14"]
}

test "a payment is undone after a yes, and redone without a question" {
  tab = open_tab("/payments")
  tab.click("Record all $2,492.40 as paid")
  tab.press("ctrl+k")
  key_in(tab, "undo|")
  expect tab.is_visible("Take back $2,492.40 of payments?")
  tab.click("Take it back")
  expect last_toast(tab) == "Undid paying $2,492.40." and tab.count(css(".run")) == 1
  tab.click("Redo")
  expect last_toast(tab) == "Redid paying $2,492.40." and tab.count(css(".run")) == 2
}

type Step = pay | undo | redo | take_back | start_empty | post

// The sample's first run is taken back with a yes, so that there's such a step to redo.
test "no payment is lost unless the clerk says yes" {
  set_time_limit(120s)
  tab = open_tab("/payments")
  tab.click("Take back $1,825.00 on 2027-02-14")
  tab.click("Take it back")
  tab.click("Undo")
  for step in [each(Step.all), each(Step.all), :undo, :undo, :redo] {
    runs = tab.texts(css(".run h3"))
    match step {
      :pay => if tab.is_enabled(css("header .primary")) { tab.click(css("header .primary")) }
      :undo => tab.press("ctrl+z")
      :redo => tab.press("ctrl+shift+z")
      :take_back => tab.click("Take back $1,825.00 on 2027-02-14")
      :start_empty => {
        tab.click("Key")
        tab.click("Post invoice")
        tab.click("Start your own books")
      }
      :post => {
        tab.click("Key")
        tab.click("Post invoice")
      }
    }

    if tab.count(css("dialog")) > 0 { tab.click("Cancel") }
    tab.click("Payments")
    expect runs.all(run => tab.texts(css(".run h3")).has(run))
  }
}

test "a run of typing is one step" {
  tab = open_tab("/")
  tab.focus("Invoice number")
  key_in(tab, "77")
  tab.click("Undo")
  expect tab.value("Invoice number") == "HP-20934" and tab.is_disabled("Undo")
}

test "two tabs keep one set of books, and neither can undo the other's work" {
  first = open_tab("/")
  second = open_tab("/")
  first.type("Invoice number", "HP-1")
  expect not first.is_disabled("Undo")
  second.click("Post invoice")
  first.click("Post invoice")
  expect first.is_disabled("Undo")
  first.click("Invoices")
  expect rows(first, "main").size == 6 and rows(first, "main")[0].starts_with("HP-1 |")
}
