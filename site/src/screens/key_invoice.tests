import json
import test_tabs { BrowserTab, css, open_tab }
import time { Date }
import ../helpers {
  grid_cell, key_in, last_toast, open_correction, open_delivered, post_glue, rows, totals,
}
import ../rules/journal { Journal }

with test_tabs

test "a whole invoice is keyed and posted without the mouse" {
  tab = open_tab("/")
  tab.click("Clear")
  key_in(tab, "keys|KF-7790||597.80|1042|bolt|14||42.70|||")
  expect tab.value("Supplier") == "Keystone Fasteners" and tab.is_focused("Post invoice")
  tab.press("enter")
  expect last_toast(tab) == "Posted KF-7790: $592.60 payable, $5.20 held."
  expect tab.is_focused("Supplier") and totals(tab) == ["$0.00", "$0.00", "$0.00"]
  tab.click("Invoices")
  expect rows(tab, "main")[0]
    == "KF-7790 | Keystone Fasteners | 2027-03-01 | $597.80 | – | – | $592.60 | $5.20 | – | Tolerance used up"
}

test "an invoice that doesn't add up isn't posted, and the shortcut keeps the open cell" {
  tab = open_tab("/")
  tab.click(grid_cell(1, 3))
  key_in(tab, "35")
  tab.press("ctrl+enter")
  expect tab.texts(css("#readiness")) == ["The lines come to $31.25 less than the printed total."]
  expect tab.is_focused("Printed total") and tab.count(css(".toast")) == 0
  tab.type("Printed total", "3,030.55")
  tab.press("ctrl+enter")
  expect last_toast(tab) == "Posted HP-20934: $2,557.75 payable, $472.80 held."
}

test "an invoice whose lines come to more than its printed total isn't posted" {
  tab = open_tab("/")
  tab.type("Printed total", "3,061.79")
  tab.click("Post invoice")
  expect tab.texts(css("#readiness")) == ["The lines come to $0.01 more than the printed total."]
  tab.click("Invoices")
  expect rows(tab, "main").size == 5
}

test "posting goes to a half-keyed line" {
  tab = open_tab("/")
  tab.click(grid_cell(5, 2))
  key_in(tab, "tape|")
  tab.click("Post invoice")
  expect tab.texts(css("#readiness")) == ["Line 5 needs a whole number, from 1 to 1,000,000."]
  key_in(tab, "3|")
  expect tab.texts(grid_cell(5, 3)) == ["3"]
}

test "pressing Post twice posts once" {
  tab = open_tab("/")
  tab.double_click("Post invoice")
  tab.click("Invoices")
  expect rows(tab, "main").size == 6
}

test "a date is keyed a digit at a time" {
  tab = open_tab("/")
  tab.press_in("Invoice number", "enter")
  key_in(tab, "01052026|")
  expect tab.is_focused("Printed total")
  tab.reload()
  expect tab.value("Invoice date") == "2026-01-05"
}

// A-1 is for 5 boxes, and is dated 12/15/2026.
fn with_first_invoice() -> BrowserTab {
  tab = open_delivered(10)
  tab.type("Invoice date", "2026-12-15")
  post_glue(tab, "A-1", 5)
  tab
}

fn expect_date_wanted(tab: BrowserTab) {
  expect tab.address() == "/" and tab.is_focused("Invoice date")
  expect tab.has_text(css("#readiness.danger"), "Enter the invoice’s date.")
}

test "a copy whose date is mistyped isn't posted, and is held once that's mended" {
  set_time_limit(120s)
  tab = with_first_invoice()
  before = tab.stored(:unsent, "journal")
  (date, is_by_button) = each(("121526", false), ("11312026", true), ("", false))
  key_in(tab, "Acme|R-77|{date}")
  if date.is_empty() { tab.press("backspace") }
  key_in(tab, "|50|7|GLUE|5||10|")
  if is_by_button { tab.click("Post invoice") } else { tab.press("ctrl+enter") }
  expect tab.stored(:unsent, "journal") == before
  expect_date_wanted(tab)

  key_in(tab, "12152026")
  tab.press("ctrl+enter")
  expect last_toast(tab) == "Posted R-77: $0.00 payable, $50.00 held."
}

test "a correction whose date is mistyped isn't posted, even straight from the date field" {
  set_time_limit(120s)
  tab = with_first_invoice()
  before = tab.stored(:unsent, "journal")
  open_correction(tab, "A-1")
  tab.press_in("Invoice number", "enter")
  key_in(tab, each("120526", "11312026"))
  tab.press("ctrl+enter")
  expect tab.stored(:unsent, "journal") == before
  expect_date_wanted(tab)

  key_in(tab, "12052026")
  tab.press("ctrl+enter")
  expect tab.is_visible("Acme, 2026-12-05")
}

// Keys this over the sample invoice's date, and gives the date that it's then posted under, if any.
fn posted_under(tab: BrowserTab, keys: Str) -> Date? {
  tab.press_in("Invoice number", "enter")
  key_in(tab, "{keys}|")
  tab.press("ctrl+enter")
  if not tab.value("Invoice number").is_empty() { return none }
  journal = json.decode<Journal>(tab.stored(:unsent, "journal") else "")
  tab.click("Undo")
  journal.invoice(journal.next_id - 1)?.date
}

// Each is keyed over what the one before it left in the field.
test "whatever is keyed as its date, an invoice is posted under just that or not at all" {
  set_time_limit(120s)
  tab = open_tab("/")
  (gap, year) = each(("", "2026"), ("/", "2028"), ("", "26"), ("/", "20266"))
  for month in ["02", "13", "12", "00", "1"] {
    for day in ["15", "29", "32", "00"] {
      if gap.is_empty() and month.size == 1 { continue }
      meant = Date.parse("{year}-{month.pad_start(2, fill: '0')}-{day}")
      posted = posted_under(tab, [month, day, year].join(gap))

      // A browser may not take a month of one digit.
      if month.size == 2 or posted is not none { expect posted == meant }
    }
  }
}
