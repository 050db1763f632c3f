import test_tabs { css, open_tab }
import ../helpers {
  deliver, figures, glue_order, grid_cell, holds, key_in, lengths, open_delivered, open_orders,
  rows, totals,
}
import ../rules/documents { Tolerance }

with test_tabs

test "each hold says why, and how much" {
  tab = open_tab("/")
  tab.click(grid_cell(1, 3))
  key_in(tab, "60||32|")
  tab.click(grid_cell(5, 1))
  key_in(tab, "|glue|1|b|5|1042|nut|1||11|9|x|1|p|2|")
  expect holds(tab) == [
    "CTN-40 Not delivered $640.00 500 pieces billed, and not yet delivered. The price is also too high.",
    "CTN-40 More than ordered $128.00 100 pieces beyond the 2,000 ordered, counting other invoices.",
    "CTN-40 Price too high $27.00 $32.00 a box is 2.4% above the order’s $31.25 a box. The limit is 2%.",
    "WRAP-50 Rejected $148.80 12 pieces rejected on delivery, and not yet replaced.",
    "TAPE-48 Not delivered $324.00 180 pieces billed, and not yet delivered.",
    "GLUE Not on the order $5.00 PO-1041 has no item GLUE.",
    "NUT-M8 Another supplier’s order $11.00 PO-1042 was placed with Keystone Fasteners.",
    "X No such order $2.00 9 hasn’t been entered.",
  ]
  expect totals(tab) == ["$3,874.80", "$2,589.00", "$1,285.80"]
}

test "a third small overcharge runs out of tolerance" {
  tab = open_tab("/")
  tab.click("Clear")
  key_in(tab, "||||1042|bolt|14||42.70|")
  expect holds(tab) == [
    "BOLT-M8 Tolerance used up $5.20 It’s $9.80 over the order’s price, and only $4.60 of the order’s $20.00 tolerance was left.",
  ]
}

test "a duplicate is caught as soon as its number is typed" {
  tab = open_tab("/")
  expect tab.count(css(".alert.danger")) == 0
  tab.type("Invoice number", "hp 2O871")
  expect tab.texts(css(".alert.danger")) == [
    "Probably a duplicate. This supplier’s invoice HP-20871 (2027-02-07, $1,398.00) has the same number. Open that one",
  ]
  expect totals(tab) == ["$3,061.80", "$0.00", "$3,061.80"] and holds(tab).size == 1
}

test "the order number brings up what was ordered, delivered, rejected and billed" {
  tab = open_tab("/")
  expect rows(tab, ".items") == [
    "CTN-40 box of 25, $31.25 a box | 2,000 | 1,500 | – | 600 | 900 | ",
    "LBL-A6 box of 500, $23.75 a box | 20,000 | 15,000 | – | – | 15,000 | ",
    "WRAP-50 box of 6, $12.40 a piece | 120 | 72 | 12 | – | 72 | ",
    "TAPE-48 box of 36, $64.80 a box | 720 | 360 | – | 360 | 180 | ",
  ]
  expect lengths(tab, ".items tr:has(.is-keyed) .bar") == ["30%", "45%", "0%", "0%"]
  expect lengths(tab, ".totals .bar") == ["0%", "84.56%", "15.44%"]
}

test "the current line shows the deliveries that it draws on" {
  tab = open_tab("/")
  tab.click(grid_cell(1, 3))
  key_in(tab, "10|")
  expect tab.texts(css(".lots li")) == [
    "DN-5512 2027-02-05 600 to HP-20871 150 to this invoice",
    "DN-5547 2027-02-16 100 to this invoice 400 unbilled",
    "DN-5580 2027-02-25 250 unbilled",
  ]
  expect lengths(tab, ".lots li:nth-child(2) .bar") == ["0%", "13.33%", "53.33%", "0%"]
  tab.click(grid_cell(3, 3))
  expect tab.texts(css(".lots li")) == ["DN-5547 2027-02-16 60 to this invoice 12 rejected"]
  expect lengths(tab, ".lots .bar") == ["0%", "83.33%", "0%", "16.67%"]
}

test "the meter shows which invoices have used the tolerance" {
  tab = open_tab("/")
  tab.click("Clear")
  key_in(tab, "||||1042|bolt|2||42.70|")
  expect tab.texts(css(".tolerance p"))
    == ["Used: $7.00 by KF-7702, $8.40 by KF-7745, $1.40 by this invoice. $3.20 is left."]
  expect lengths(tab, ".tolerance .bar") == ["35%", "42%", "7%"]
}

test "a price's hold gives its percentage up to a hundred times the order's, and no further" {
  tab = open_delivered(10)
  (price, hold) = each(
    (
      "1,000.00",
      "$990.00 $1,000.00 a box is 9,900% above the order’s $10.00 a box. The limit is 2%.",
    ),
    ("1,000.01", "$990.01 $1,000.01 a box is far above the order’s $10.00 a box."),
  )
  tab.focus("Supplier")
  key_in(tab, "||||7|GLUE|1||{price}|")
  expect holds(tab) == ["GLUE Price too high {hold}"]
}

test "a cent that's gained by rounding is held if there's no tolerance for it" {
  var order = glue_order("PO-7")
  order.items[0].price = 0.125
  order.tolerance = Tolerance { percent: 0, cash: 0 }
  tab = open_orders([order])
  deliver(tab, "DN-1", 10)
  tab.focus("Supplier")
  key_in(tab, "||||7|GLUE|3||0.125|")
  expect figures(tab) == "Invoiced $0.38, Payable now $0.37, Held $0.01"
  expect holds(tab)
    == ["GLUE Price too high $0.01 Rounding up to a cent takes it past the 0% allowed."]
}
