import test_tabs { BrowserTab, css, open_tab }
import ../helpers {
  fill, glue_order, grid_cell, holds, key_in, last_toast, open_invoice, open_order, open_orders,
  post_glue, rows,
}

with test_tabs

test "each order shows what's ordered, billed and held" {
  tab = open_tab("/orders")
  expect rows(tab, "main") == [
    "PO-1044 | Harbor Packaging | $1,320.00 | – | – | $0.00 of $10.00",
    "PO-1043 | Brightwell Safety | $2,160.00 | $2,242.50 | $592.50 | $0.00 of $15.00",
    "PO-1042 | Keystone Fasteners | $2,850.00 | $1,269.40 | – | $15.40 of $20.00",
    "PO-1041 | Harbor Packaging | $6,234.00 | $1,380.00 | – | $0.00 of $25.00",
  ]
  tab.click("PO-1042")
  expect tab.texts(css(".lots li")) == [
    "KD-310 2027-01-30 1,000 to KF-7702 1,200 to KF-7745 300 unbilled",
    "KD-342 2027-02-23 2,000 unbilled",
    "KD-310 2027-01-30 6,000 to KF-7745",
  ]
  expect tab.texts(css(".billed .amount")) == ["$427.00", "$842.40"]
}

test "an order that's missing is entered from the grid, and its number may have a slash" {
  tab = open_tab("/")
  tab.click(grid_cell(5, 1))
  key_in(tab, "27/5|glue|3|b|9|")
  tab.click("Enter the order")
  expect tab.value("Order number") == "27/5"
  enter_order(tab, "27/5")
  expect holds(tab)[2..] == [
    "GLUE Not delivered $18.00 12 pieces billed, and not yet delivered.",
    "GLUE More than ordered $9.00 6 pieces beyond the 12 ordered, counting other invoices.",
  ]
  tab.click(css(".order h2 a"))
  expect tab.is_visible("Order 27/5")
}

test "an order with no deliveries can be removed" {
  tab = open_tab("/orders/PO-1044")
  tab.click("Remove")
  expect rows(tab, "main").size == 3
}

test "removing an order holds its invoice for that, until it's undone" {
  tab = open_orders([glue_order("PO-7")])
  post_glue(tab, "A-1", 5)
  open_order(tab, "PO-7")
  tab.click("Remove")
  open_invoice(tab, "A-1")
  expect holds(tab) == ["GLUE No such order $50.00 PO-7 hasn’t been entered."]
  tab.click("Undo")
  expect last_toast(tab) == "Undid removing PO-7."
  expect holds(tab) == ["GLUE Not delivered $50.00 60 pieces billed, and not yet delivered."]
}

fn enter_order(tab: BrowserTab, number: Str) {
  tab.type("Order number", number)
  tab.type(css("#order-supplier"), "Harbor Packaging")
  fill(tab, [
    ("Code 1", "glue"), ("Pieces in a box 1", "6"), ("Quantity 1", "2"), ("Unit price 1", "9"),
  ])
  tab.click("Save order")
}

// Gives the holds on a line that was keyed before its order was entered.
fn holds_when_keyed_as(typed: Str) -> List<Text> {
  tab = open_tab("/")
  tab.click(grid_cell(5, 1))
  key_in(tab, "{typed}|glue|2|b|9|")
  tab.click("Enter the order")
  enter_order(tab, "PO-1050")
  holds(tab)[2..] + tab.texts(css(".order > p"))
}

test "a line that was keyed as 1050 isn't left waiting in silence for PO-1050" {
  advice = "There’s no order 1050. If it’s PO-1050, change the line to say so."
  expect holds_when_keyed_as("1050") == ["GLUE No such order $18.00 {advice}", advice]
}

test "a hold names a late order just when keying the line again would find it" {
  typed = each("po1050", "po 1050", "105", "SO-1050")
  is_found = typed.starts_with("po")
  expect holds_when_keyed_as(typed).map(text => text.contains("PO-1050")) == [is_found, is_found]
}

// Returns whether the number was taken. If it was, the order has to open from the list.
fn enter_and_open(number: Str) -> Bool {
  tab = open_tab("/orders")
  tab.click("Enter an order")
  enter_order(tab, number)
  if tab.count(css("dialog [role=alert]")) > 0 { return false }
  tab.click(number)
  tab.reload()
  expect tab.is_visible("Order {number}")
  true
}

test "an order isn't given a number that can't be in its address" {
  expect not enter_and_open("27/./5")
}

test "an order with any mark that means something in an address can be opened, or is refused" {
  set_time_limit(120s)
  usable: List<Text> = ["A#1?B=2&C", "50%2F", "/A//B/", "A.1/.5/..."]
  number = each(usable + ["../A", "./A", "A/..", "A/.", `A\..\B`, `.\A`])
  expect enter_and_open(number) or not usable.has(number)
}
