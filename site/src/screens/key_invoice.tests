import test_tabs { css, open_tab }
import ../helpers { grid_cell, key_in, last_toast, rows, totals }

with test_tabs

test "a whole invoice is keyed and posted without the mouse" {
  tab = open_tab("/")
  tab.click("Clear")
  key_in(tab, "keys|KF-7790||597.80|1042|bolt|14||42.70|||")
  expect tab.value("Supplier") == "Keystone Fasteners" and tab.is_focused("Post invoice")
  tab.press("enter")
  expect last_toast(tab) == "Posted KF-7790: $592.60 payable, $5.20 held."
  expect tab.is_focused("Supplier") and totals(tab) == ["$0.00", "$0.00", "$0.00"]
  tab.click("Invoices")
  expect rows(tab, "main")[0]
    == "KF-7790 | Keystone Fasteners | 2027-03-01 | $597.80 | – | – | $592.60 | $5.20 | – | Tolerance used up"
}

test "an invoice that doesn't add up isn't posted, and the shortcut keeps the open cell" {
  tab = open_tab("/")
  tab.click(grid_cell(1, 3))
  key_in(tab, "35")
  tab.press("ctrl+enter")
  expect tab.texts(css("#readiness")) == ["The lines come to $31.25 less than the printed total."]
  expect tab.is_focused("Printed total") and tab.count(css(".toast")) == 0
  tab.type("Printed total", "3,030.55")
  tab.press("ctrl+enter")
  expect last_toast(tab) == "Posted HP-20934: $2,557.75 payable, $472.80 held."
}

test "an invoice whose lines come to more than its printed total isn't posted" {
  tab = open_tab("/")
  tab.type("Printed total", "3,061.79")
  tab.click("Post invoice")
  expect tab.texts(css("#readiness")) == ["The lines come to $0.01 more than the printed total."]
  tab.click("Invoices")
  expect rows(tab, "main").size == 5
}

test "posting goes to a half-keyed line" {
  tab = open_tab("/")
  tab.click(grid_cell(5, 2))
  key_in(tab, "tape|")
  tab.click("Post invoice")
  expect tab.texts(css("#readiness")) == ["Line 5 needs a whole number, from 1 to 1,000,000."]
  key_in(tab, "3|")
  expect tab.texts(grid_cell(5, 3)) == ["3"]
}

test "pressing Post twice posts once" {
  tab = open_tab("/")
  tab.double_click("Post invoice")
  tab.click("Invoices")
  expect rows(tab, "main").size == 6
}

test "a date is keyed a digit at a time" {
  tab = open_tab("/")
  tab.press_in("Invoice number", "enter")
  key_in(tab, "01052026|")
  expect tab.is_focused("Printed total")
  tab.reload()
  expect tab.value("Invoice date") == "2026-01-05"
}
