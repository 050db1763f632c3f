import test_tabs { css, open_tab }
import ../helpers { credit, figures, open_delivered, pay_all, post_glue, rows, totals }

with test_tabs

test "the sample invoices are listed with what's paid, payable and held" {
  tab = open_tab("/invoices")
  expect totals(tab) == ["$7,152.40", "$18.00", "$1,825.00", "$2,492.40", "$2,835.00", "$18.00"]
  expect rows(tab, "main") == [
    "418-R | Brightwell Safety | 2027-02-27 | $2,242.50 | – | – | – | $2,242.50 | – | Probable duplicate",
    "00418 | Brightwell Safety | 2027-02-19 | $2,242.50 | – | – | $1,650.00 | $592.50 | – | Rejected Not delivered Price too high",
    "KF-7745 | Keystone Fasteners | 2027-02-18 | $842.40 | – | – | $842.40 | – | – | Ready to pay",
    "HP-20871 | Harbor Packaging | 2027-02-07 | $1,398.00 | $18.00 | $1,398.00 | – | – | $18.00 | Owed back",
    "KF-7702 | Keystone Fasteners | 2027-02-01 | $427.00 | – | $427.00 | – | – | – | Paid",
  ]
}

test "what's credited and what's owed back are listed once there's any" {
  tab = open_delivered(8)
  post_glue(tab, "A-1", 5)
  pay_all(tab, "$50.00")
  post_glue(tab, "A-2", 1)
  post_glue(tab, "A-3", 4)
  tab.click("Invoices")
  expect figures(tab) == "Invoiced $100.00, Paid $50.00, Payable now $30.00, Held $20.00"
  expect rows(tab, "main")[1] == "A-2 | Acme | 2027-03-01 | $10.00 | – | $10.00 | – | Ready to pay"

  credit(tab, "A-2", "CN-1", "10", quantity: "1")
  tab.click("Invoices")
  expect rows(tab, "main")[1] == "A-2 | Acme | 2027-03-01 | $10.00 | $10.00 | – | – | – | Credited"

  credit(tab, "A-1", "CN-2", "7")
  tab.click("Invoices")
  expect figures(tab)
    == "Invoiced $100.00, Credited $17.00, Paid $50.00, Payable now $30.00, Held $10.00, Owed back $7.00"
  expect tab.texts(css("main th"))[3..].join("|")
    == "Total|Credited|Paid|Payable now|Held|Owed back|Status"
  expect rows(tab, "main") == [
    "A-3 | Acme | 2027-03-01 | $40.00 | – | – | $30.00 | $10.00 | – | Not delivered",
    "A-2 | Acme | 2027-03-01 | $10.00 | $10.00 | – | – | – | – | Credited",
    "A-1 | Acme | 2027-03-01 | $50.00 | $7.00 | $50.00 | – | – | $7.00 | Owed back",
  ]

  tab.click("Orders")
  expect rows(tab, "main") == ["PO-7 | Acme | $100.00 | $83.00 | $10.00 | $0.00 of $25.00"]
  tab.click("PO-7")
  expect tab.texts(css(".billed .amount")) == ["$43.00", "$40.00"]
}
