import test_tabs { open_tab }
import ../helpers { rows, totals }

with test_tabs

test "the sample invoices are listed with what's paid, payable and held" {
  tab = open_tab("/invoices")
  expect totals(tab) == ["$7,152.40", "$1,825.00", "$2,492.40", "$2,835.00"]
  expect rows(tab, "main") == [
    "418-R | Brightwell Safety | 2027-02-27 | $2,242.50 | – | – | $2,242.50 | Probable duplicate",
    "00418 | Brightwell Safety | 2027-02-19 | $2,242.50 | – | $1,650.00 | $592.50 | Rejected Not delivered Price too high",
    "KF-7745 | Keystone Fasteners | 2027-02-18 | $842.40 | – | $842.40 | – | Ready to pay",
    "HP-20871 | Harbor Packaging | 2027-02-07 | $1,398.00 | $1,398.00 | – | – | Paid",
    "KF-7702 | Keystone Fasteners | 2027-02-01 | $427.00 | $427.00 | – | – | Paid",
  ]
}
