import test_tabs { css, in_row, open_tab, role }
import ../helpers { rows, totals }

with test_tabs

test "a payment run takes all that's payable, and nothing that's held" {
  tab = open_tab("/payments")
  expect rows(tab, ".payable") == [
    " | KF-7745 | Keystone Fasteners | 2027-02-18 | – | $842.40",
    " | 00418 | Brightwell Safety | 2027-02-19 | $592.50 | $1,650.00",
  ]
  tab.click("Record all $2,492.40 as paid")
  expect tab.texts(css(".run h3")) == ["$2,492.40 on 2027-03-01", "$1,825.00 on 2027-02-14"]
  expect tab.is_disabled("Nothing to pay")
  tab.click("Download $2,492.40 on 2027-03-01")
  expect tab.downloads()[0].text().lines()[1..] == [
    "2027-03-01,Keystone Fasteners,KF-7745,842.40",
    "2027-03-01,Brightwell Safety,00418,1650.00",
  ]
}

test "only the ticked invoices are paid, even at a double click" {
  tab = open_tab("/payments")
  tab.click(in_row("KF-7745", role(:checkbox)))
  tab.double_click("Record the ticked $842.40")
  expect tab.texts(css(".run li"))[0] == "KF-7745 Keystone Fasteners $842.40"
  expect tab.is_enabled("Record all $1,650.00 as paid")
}

test "a payment that's taken back is payable again" {
  tab = open_tab("/payments")
  tab.click("Take back $1,825.00 on 2027-02-14")
  tab.click("Take it back")
  tab.click("Invoices")
  expect totals(tab) == ["$7,152.40", "$4,317.40", "$2,835.00"]
}

test "taking back a run leaves a later one paid" {
  tab = open_tab("/payments")
  tab.click("Record all $2,492.40 as paid")
  tab.click("Take back $1,825.00 on 2027-02-14")
  tab.click("Take it back")
  expect tab.texts(css(".run h3")) == ["$2,492.40 on 2027-03-01"]
  expect tab.is_enabled("Record all $1,825.00 as paid")
}

test "what one tab has paid, another can't pay again" {
  first = open_tab("/payments")
  second = open_tab("/invoices")
  second.click("00418")
  first.click("Record all $2,492.40 as paid")
  expect second.is_disabled("Nothing to pay")
}
