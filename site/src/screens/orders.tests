import test_tabs { BrowserTab, css, open_tab }
import ../helpers { grid_cell, holds, key_in, rows, totals }

with test_tabs

fn fill(tab: BrowserTab, fields: [(Str, Str)]) {
  for (label, text) in fields { tab.type(label, text) }
}

test "each order shows what's ordered, billed and held" {
  tab = open_tab("/orders")
  expect rows(tab, "main") == [
    "PO-1044 | Harbor Packaging | $1,320.00 | – | – | $0.00 of $10.00",
    "PO-1043 | Brightwell Safety | $2,160.00 | $2,242.50 | $592.50 | $0.00 of $15.00",
    "PO-1042 | Keystone Fasteners | $2,850.00 | $1,269.40 | – | $15.40 of $20.00",
    "PO-1041 | Harbor Packaging | $6,234.00 | $1,380.00 | – | $0.00 of $25.00",
  ]
  tab.click("PO-1042")
  expect tab.texts(css(".lots li")) == [
    "KD-310 2027-01-30 1,000 to KF-7702 1,200 to KF-7745 300 unbilled",
    "KD-342 2027-02-23 2,000 unbilled",
    "KD-310 2027-01-30 6,000 to KF-7745",
  ]
  expect tab.texts(css(".billed .amount")) == ["$427.00", "$842.40"]
}

test "an order that's missing is entered from the grid, and its number may have a slash" {
  tab = open_tab("/")
  tab.click(grid_cell(5, 1))
  key_in(tab, "27/5|glue|3|b|9|")
  tab.click("Enter the order")
  expect tab.value("Order number") == "27/5"
  enter_order(tab, "27/5")
  expect holds(tab)[2..] == [
    "GLUE Not delivered $18.00 12 pieces billed, and not yet delivered.",
    "GLUE More than ordered $9.00 6 pieces beyond the 12 ordered, counting other invoices.",
  ]
  tab.click(css(".order h2 a"))
  expect tab.is_visible("Order 27/5")
}

test "each slip in an order is explained" {
  tab = open_tab("/orders")
  tab.click("Enter an order")
  for (field, typed, complaint) in [
    ("Tolerance on a price, %", "200", "Enter the order’s number."),
    ("Order number", "po 1041", "There’s already an order PO-1041."),
    ("Order number", "PO-2", "Enter the supplier."),
    ("Supplier", "Zed", "The price tolerance is a percentage, from 0 to 100."),
    ("Tolerance on a price, %", "0", "Enter at least one item."),
    ("Quantity 1", "5", "Item 1 needs a code."),
    ("Code 1", "a", "A needs the number of pieces in a box, from 1 to 10,000."),
    ("Pieces in a box 1", "1", "A needs a price, such as 31.25."),
  ] {
    tab.type(field, typed)
    tab.click("Save order")
    expect tab.texts(css("dialog [role=alert]")) == [complaint]
  }
}

test "agreeing a higher price clears a price hold" {
  tab = open_tab("/orders/PO-1043")
  tab.click("Amend")
  tab.type("Unit price 2", "6.95")
  tab.click("Save order")
  tab.click("00418")
  expect totals(tab) == ["$2,242.50", "$1,732.50", "$510.00"]
}

test "a tolerance can't be cut below what has been paid from it" {
  tab = open_tab("/orders/PO-1042")
  tab.click("Amend")
  tab.type("Tolerance on the order, $", "5")
  tab.click("Save order")
  expect tab.texts(css("dialog [role=alert]"))
    == ["$427.00 has been paid on KF-7702, and this would leave only $425.00 payable."]
}

test "an order with no deliveries can be removed" {
  tab = open_tab("/orders/PO-1044")
  tab.click("Remove")
  expect rows(tab, "main").size == 3
}

test "an item can be taken off an order, unless it has been delivered" {
  tab = open_tab("/orders/PO-1043")
  tab.click("Amend")
  tab.click("Clear item 2")
  tab.click("Save order")
  expect tab.texts(css("dialog [role=alert]"))
    == ["Delivery note BW-881 needs GOG-CLR to be on the order."]
}

// 25 boxes of gloves came, 2 of them bad, and 00418 bills all 40.
test "amending the size of a box doesn't quietly make boxes payable that never came" {
  tab = open_tab("/orders/PO-1043")
  tab.click("Amend")
  tab.type("Pieces in a box 1", "6")
  tab.click("Save order")
  tab.visit("/invoices/9")
  expect totals(tab) == ["$2,242.50", "$1,650.00", "$592.50"]
}

// PO-1041 is given a fifth item, which hasn't come, and then one figure of one item is amended.
test "the clerk is asked just when an amendment changes how many boxes have come" {
  set_time_limit(120s)
  tab = open_tab("/orders/PO-1041")
  tab.click("Amend")
  fill(tab, [
    ("Code 5", "new"), ("Pieces in a box 5", "6"), ("Quantity 5", "2"), ("Unit price 5", "9"),
  ])
  tab.click("Save order")
  tab.click("Amend")
  (field, row) = (each("Pieces in a box", "Quantity"), each(2, 3, 5))
  tab.type("{field} {row}", each("3", "1,000"))
  tab.click("Save order")
  expect tab.is_visible("Change the size") == (field == "Pieces in a box" and row != 5)
}

test "a box's size is changed after a yes, and its pieces stay as they were" {
  tab = open_tab("/orders/PO-1043")
  tab.click("Amend")
  tab.type("Pieces in a box 1", "24")
  tab.click("Save order")
  expect tab.has_text(
    css("body"),
    "GLV-NIT has had 300 pieces delivered, which would count as boxes of 24 and not of 12.",
  )
  tab.click("Change the size")
  tab.click("00418")
  expect totals(tab) == ["$2,242.50", "$1,305.00", "$937.50"]
}

test "one Escape too many at the list of suppliers doesn't throw away the order" {
  tab = open_tab("/orders")
  tab.click("Enter an order")
  tab.type("Code 1", "glue")
  tab.focus(css("#order-supplier"))
  key_in(tab, "Harbor")
  tab.press("escape")
  tab.press("escape")
  expect tab.value("Code 1") == "glue"
}

fn enter_order(tab: BrowserTab, number: Str) {
  tab.type("Order number", number)
  tab.type(css("#order-supplier"), "Harbor Packaging")
  fill(tab, [
    ("Code 1", "glue"), ("Pieces in a box 1", "6"), ("Quantity 1", "2"), ("Unit price 1", "9"),
  ])
  tab.click("Save order")
}

// Gives the holds on a line that was keyed before its order was entered.
fn holds_when_keyed_as(typed: Str) -> List<Text> {
  tab = open_tab("/")
  tab.click(grid_cell(5, 1))
  key_in(tab, "{typed}|glue|2|b|9|")
  tab.click("Enter the order")
  enter_order(tab, "PO-1050")
  holds(tab)[2..] + tab.texts(css(".order > p"))
}

test "a line that was keyed as 1050 isn't left waiting in silence for PO-1050" {
  advice = "There’s no order 1050. If it’s PO-1050, change the line to say so."
  expect holds_when_keyed_as("1050") == ["GLUE No such order $18.00 {advice}", advice]
}

test "a hold names a late order just when keying the line again would find it" {
  typed = each("po1050", "po 1050", "105", "SO-1050")
  is_found = typed.starts_with("po")
  expect holds_when_keyed_as(typed).map(text => text.contains("PO-1050")) == [is_found, is_found]
}

// Returns whether the number was taken. If it was, the order has to open from the list.
fn enter_and_open(number: Str) -> Bool {
  tab = open_tab("/orders")
  tab.click("Enter an order")
  enter_order(tab, number)
  if tab.count(css("dialog [role=alert]")) > 0 { return false }
  tab.click(number)
  tab.reload()
  expect tab.is_visible("Order {number}")
  true
}

test "an order isn't given a number that can't be in its address" {
  expect not enter_and_open("27/./5")
}

test "an order with any mark that means something in an address can be opened, or is refused" {
  set_time_limit(120s)
  usable: List<Text> = ["A#1?B=2&C", "50%2F", "/A//B/", "A.1/.5/..."]
  number = each(usable + ["../A", "./A", "A/..", "A/.", `A\..\B`, `.\A`])
  expect enter_and_open(number) or not usable.has(number)
}
