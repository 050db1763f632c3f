import test_tabs { css, open_tab, role }
import ./helpers { grid_cell, holds, key_in, last_toast, lengths, rows, totals }

with test_tabs

test "the sample invoices are listed with what's paid, payable and held" {
  tab = open_tab("/invoices")
  expect totals(tab) == ["$7,152.40", "$1,825.00", "$2,492.40", "$2,835.00"]
  expect rows(tab, "main") == [
    "418-R | Brightwell Safety | 2027-02-27 | $2,242.50 | – | – | $2,242.50 | Probable duplicate",
    "00418 | Brightwell Safety | 2027-02-19 | $2,242.50 | – | $1,650.00 | $592.50 | Rejected Not delivered Price too high",
    "KF-7745 | Keystone Fasteners | 2027-02-18 | $842.40 | – | $842.40 | – | Ready to pay",
    "HP-20871 | Harbor Packaging | 2027-02-07 | $1,398.00 | $1,398.00 | – | – | Paid",
    "KF-7702 | Keystone Fasteners | 2027-02-01 | $427.00 | $427.00 | – | – | Paid",
  ]
}

test "the sample invoice is matched line by line" {
  tab = open_tab("/")
  expect rows(tab, ".lines")[..4] == [
    "PO-1041 | CTN-40 Shipping carton, 40 cm | 36 | box | 31.25 | 900 | $1,125.00 | $1,125.00 | – | Matched",
    "PO-1041 | LBL-A6 Shipping label, A6 | 15,000 | piece | 0.048 | 15,000 | $720.00 | $720.00 | – | $7.50 over, tolerated",
    "PO-1041 | WRAP-50 Stretch wrap, 50 cm | 12 | box | 74.40 | 72 | $892.80 | $744.00 | $148.80 | Rejected",
    "PO-1041 | TAPE-48 Packing tape, 48 mm | 5 | box | 64.80 | 180 | $324.00 | – | $324.00 | Not delivered",
  ]
  expect totals(tab) == ["$3,061.80", "$2,589.00", "$472.80"]
}

test "lines are keyed with Enter alone, and the order carries down" {
  tab = open_tab("/")
  tab.click(grid_cell(5, 1))
  key_in(tab, "|ctn|10|p|1.25|1044|strap|2||88|")
  expect rows(tab, ".lines")[4..6] == [
    "PO-1041 | CTN-40 Shipping carton, 40 cm | 10 | piece | 1.25 | 10 | $12.50 | – | $12.50 | Not delivered",
    "PO-1044 | STRAP-12 Pallet strap, 12 mm | 2 | box | 88.00 | 8 | $176.00 | – | $176.00 | Not delivered",
  ]
}

test "typing replaces a cell, Escape leaves it, and an arrow keeps it" {
  tab = open_tab("/")
  tab.click(grid_cell(1, 3))
  key_in(tab, "99")
  tab.press("escape")
  expect tab.texts(grid_cell(1, 3)) == ["36"]
  key_in(tab, "20")
  tab.press("down")
  key_in(tab, "500")
  tab.press("shift+tab")
  tab.reload()
  expect tab.texts(grid_cell(1, 7)) == ["$625.00"] and tab.texts(grid_cell(2, 7)) == ["$24.00"]
}

test "a slip is marked, and the lines below it keep their own figures" {
  tab = open_tab("/")
  tab.click(grid_cell(2, 5))
  key_in(tab, "0,048|")
  expect tab.texts(css(".slip")) == ["0,048"]
  expect tab.texts(grid_cell(2, 10)) == ["Needs a price, such as 31.25"]
  expect tab.texts(grid_cell(3, 8)) == ["$744.00"]
  expect totals(tab) == ["$2,341.80", "$1,869.00", "$472.80"]
}

test "a whole invoice is keyed and posted without the mouse" {
  tab = open_tab("/")
  tab.click("Clear")
  key_in(tab, "keys|KF-7790||597.80|1042|bolt|14||42.70|||")
  expect tab.value("Supplier") == "Keystone Fasteners" and tab.is_focused("Post invoice")
  tab.press("enter")
  expect last_toast(tab).contains("Posted KF-7790: $592.60 payable, $5.20 held.")
  expect tab.is_focused("Supplier") and totals(tab) == ["$0.00", "$0.00", "$0.00"]
  tab.click("Invoices")
  expect rows(tab, "main")[0]
    == "KF-7790 | Keystone Fasteners | 2027-03-01 | $597.80 | – | $592.60 | $5.20 | Tolerance used up"
}

test "an invoice that doesn't add up isn't posted, and the shortcut keeps the open cell" {
  tab = open_tab("/")
  tab.click(grid_cell(1, 3))
  key_in(tab, "35")
  tab.press("ctrl+enter")
  expect tab.texts(css("#readiness")) == ["The lines come to $31.25 less than the printed total."]
  expect tab.is_focused("Printed total") and tab.count(css(".toast")) == 0
  tab.type("Printed total", "3,030.55")
  tab.press("ctrl+enter")
  expect last_toast(tab).contains("Posted HP-20934: $2,557.75 payable, $472.80 held.")
}

test "posting goes to a half-keyed line" {
  tab = open_tab("/")
  tab.click(grid_cell(5, 2))
  key_in(tab, "tape|")
  tab.click("Post invoice")
  expect tab.texts(css("#readiness")) == ["Line 5 needs a whole number, from 1 to 1,000,000."]
  key_in(tab, "3|")
  expect tab.texts(grid_cell(5, 3)) == ["3"]
}

test "pressing Post twice posts once" {
  tab = open_tab("/")
  tab.double_click("Post invoice")
  tab.click("Invoices")
  expect rows(tab, "main").size == 6
}

test "each hold says why, and how much" {
  tab = open_tab("/")
  tab.click(grid_cell(1, 3))
  key_in(tab, "60||32|")
  tab.click(grid_cell(5, 1))
  key_in(tab, "|glue|1|b|5|1042|nut|1||11|9|x|1|p|2|")
  expect holds(tab) == [
    "CTN-40 Not delivered $640.00 500 pieces billed, and not yet delivered. The price is also too high.",
    "CTN-40 More than ordered $128.00 100 pieces beyond the 2,000 ordered, counting other invoices.",
    "CTN-40 Price too high $27.00 $32.00 a box is 2.4% above the order’s $31.25 a box. The limit is 2%.",
    "WRAP-50 Rejected $148.80 12 pieces rejected on delivery, and not yet replaced.",
    "TAPE-48 Not delivered $324.00 180 pieces billed, and not yet delivered.",
    "GLUE Not on the order $5.00 PO-1041 has no item GLUE.",
    "NUT-M8 Another supplier’s order $11.00 PO-1042 was placed with Keystone Fasteners.",
    "X No such order $2.00 9 hasn’t been entered.",
  ]
  expect totals(tab) == ["$3,874.80", "$2,589.00", "$1,285.80"]
}

test "a third small overcharge runs out of tolerance" {
  tab = open_tab("/")
  tab.click("Clear")
  key_in(tab, "||||1042|bolt|14||42.70|")
  expect holds(tab) == [
    "BOLT-M8 Tolerance used up $5.20 It’s $9.80 over the order’s price, and only $4.60 of the order’s $20.00 tolerance was left.",
  ]
}

test "a duplicate is caught as soon as its number is typed" {
  tab = open_tab("/")
  expect tab.count(css(".alert.danger")) == 0
  tab.type("Invoice number", "hp 2O871")
  expect tab.texts(css(".alert.danger")) == [
    "Probably a duplicate. This supplier’s invoice HP-20871 (2027-02-07, $1,398.00) has the same number. Open that one",
  ]
  expect totals(tab) == ["$3,061.80", "$0.00", "$3,061.80"] and holds(tab).size == 1
}

test "the order number brings up what was ordered, delivered, rejected and billed" {
  tab = open_tab("/")
  expect rows(tab, ".items") == [
    "CTN-40 box of 25, $31.25 a box | 2,000 | 1,500 | – | 600 | 900 | ",
    "LBL-A6 box of 500, $23.75 a box | 20,000 | 15,000 | – | – | 15,000 | ",
    "WRAP-50 box of 6, $12.40 a piece | 120 | 72 | 12 | – | 72 | ",
    "TAPE-48 box of 36, $64.80 a box | 720 | 360 | – | 360 | 180 | ",
  ]
  expect lengths(tab, ".items tr:has(.is-keyed) .bar") == ["30%", "45%", "0%", "0%"]
  expect lengths(tab, ".totals .bar") == ["0%", "84.56%", "15.44%"]
}

test "the current line shows the deliveries that it draws on" {
  tab = open_tab("/")
  tab.click(grid_cell(1, 3))
  key_in(tab, "10|")
  expect tab.texts(css(".lots li")) == [
    "DN-5512 2027-02-05 600 to HP-20871 150 to this invoice",
    "DN-5547 2027-02-16 100 to this invoice 400 unbilled",
    "DN-5580 2027-02-25 250 unbilled",
  ]
  tab.click(grid_cell(3, 3))
  expect tab.texts(css(".lots li")) == ["DN-5547 2027-02-16 60 to this invoice 12 rejected"]
  expect lengths(tab, ".lots .bar") == ["0%", "83.33%", "0%", "16.67%"]
}

test "the meter shows which invoices have used the tolerance" {
  tab = open_tab("/")
  tab.click("Clear")
  key_in(tab, "||||1042|bolt|2||42.70|")
  expect tab.texts(css(".tolerance p"))
    == ["Used: $7.00 by KF-7702, $8.40 by KF-7745, $1.40 by this invoice. $3.20 is left."]
  expect lengths(tab, ".tolerance .bar") == ["35%", "42%", "7%"]
}

test "an item is picked from the order's own, by the arrows or by a click" {
  tab = open_tab("/")
  tab.click(grid_cell(5, 2))
  key_in(tab, "ship")
  expect tab.texts(role(:option)) == ["CTN-40 Shipping carton, 40 cm", "LBL-A6 Shipping label, A6"]
  tab.press("down")
  tab.press("down")
  key_in(tab, "|2||23.75|10")
  tab.click(css("[role=option]", text: "PO-1044 Harbor Packaging"))
  key_in(tab, "strap|")
  expect rows(tab, ".lines")[4]
    .starts_with("PO-1041 | LBL-A6 Shipping label, A6 | 2 | box | 23.75 | 1,000")
  expect rows(tab, ".lines")[5].starts_with("PO-1044 | STRAP-12 |  | box")
}

test "lines are pasted from a spreadsheet, and the grid grows to take them" {
  tab = open_tab("/")
  tab.click(grid_cell(5, 1))
  tab.paste(
    css("[role=grid]"),
    "1041\tctn-40\t1\tBX\t$31.25\t31.25\n\ttape\t36\tea\t1.80\n1044\tstrap\t1\t\t88\n",
  )
  expect tab.texts(css(".lines td:nth-child(7)"))[4..] == ["$31.25", "$64.80", "$88.00", ""]
}

test "a line is removed whole, and Delete clears a block" {
  tab = open_tab("/")
  tab.click(grid_cell(2, 4))
  tab.press("ctrl+delete")
  expect tab.texts(css(".lines td:nth-child(3)")) == ["36", "12", "5", "", ""]
  tab.click(grid_cell(1, 3))
  tab.press("shift+down")
  tab.press("delete")
  expect tab.texts(css(".lines td:nth-child(3)")) == ["", "", "5", "", ""]
}

test "a half-typed cell is kept when the clerk clicks away" {
  tab = open_tab("/")
  tab.click(grid_cell(1, 3))
  key_in(tab, "12")
  tab.click("Invoices")
  tab.click("Key")
  expect tab.texts(grid_cell(1, 3)) == ["12"]
}
