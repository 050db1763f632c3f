import test_tabs { css, open_tab }
import ../helpers {
  figures, figures_of, fill, key_in, last_toast, open_delivered, open_order, post_glue, totals,
}

with test_tabs

test "each slip in an order is explained" {
  tab = open_tab("/orders")
  tab.click("Enter an order")
  for (field, typed, complaint) in [
    ("Tolerance on a price, %", "200", "Enter the order’s number."),
    ("Order number", "po 1041", "There’s already an order PO-1041."),
    ("Order number", "PO-2", "Enter the supplier."),
    ("Supplier", "Zed", "The price tolerance is a percentage, from 0 to 100."),
    ("Tolerance on a price, %", "0", "Enter at least one item."),
    ("Quantity 1", "5", "Item 1 needs a code."),
    ("Code 1", "a", "A needs the number of pieces in a box, from 1 to 10,000."),
    ("Pieces in a box 1", "1", "A needs a price, such as 31.25."),
  ] {
    tab.type(field, typed)
    tab.click("Save order")
    expect tab.texts(css("dialog [role=alert]")) == [complaint]
  }
}

test "agreeing a higher price clears a price hold" {
  tab = open_tab("/orders/PO-1043")
  tab.click("Amend")
  tab.type("Unit price 2", "6.95")
  tab.click("Save order")
  tab.click("00418")
  expect totals(tab) == ["$2,242.50", "$1,732.50", "$510.00"]
}

test "Enter saves an order at once, and Undo brings back the hold that it cleared" {
  tab = open_delivered(10)
  post_glue(tab, "A-1", 10, price: 11)
  held = "Invoiced $110.00, Payable now $100.00, Held $10.00"
  expect figures_of(tab, "A-1") == held
  open_order(tab, "PO-7")
  tab.click("Amend")
  tab.type("Unit price 1", "11")
  tab.press_in("Unit price 1", "enter")
  expect tab.count(css("dialog")) == 0 and last_toast(tab) == "Saved PO-7."
  expect figures_of(tab, "A-1") == "Invoiced $110.00, Payable now $110.00, Held $0.00"
  tab.click("Undo")
  expect last_toast(tab) == "Undid saving PO-7." and figures(tab) == held
}

test "a tolerance can't be cut below what has been paid from it" {
  tab = open_tab("/orders/PO-1042")
  tab.click("Amend")
  tab.type("Tolerance on the order, $", "5")
  tab.click("Save order")
  expect tab.texts(css("dialog [role=alert]"))
    == ["$427.00 has been paid on KF-7702, and this would leave only $425.00 payable."]
}

test "an item can be taken off an order, unless it has been delivered" {
  tab = open_tab("/orders/PO-1043")
  tab.click("Amend")
  tab.click("Clear item 2")
  tab.click("Save order")
  expect tab.texts(css("dialog [role=alert]"))
    == ["Delivery note BW-881 needs GOG-CLR to be on the order."]
}

// 25 boxes of gloves came, 2 of them bad, and 00418 bills all 40.
test "amending the size of a box doesn't quietly make boxes payable that never came" {
  tab = open_tab("/orders/PO-1043")
  tab.click("Amend")
  tab.type("Pieces in a box 1", "6")
  tab.click("Save order")
  tab.visit("/invoices/9")
  expect totals(tab) == ["$2,242.50", "$1,650.00", "$592.50"]
}

// PO-1041 is given a fifth item, which hasn't come, and then one figure of one item is amended.
test "the clerk is asked just when an amendment changes how many boxes have come" {
  set_time_limit(120s)
  tab = open_tab("/orders/PO-1041")
  tab.click("Amend")
  fill(tab, [
    ("Code 5", "new"), ("Pieces in a box 5", "6"), ("Quantity 5", "2"), ("Unit price 5", "9"),
  ])
  tab.click("Save order")
  tab.click("Amend")
  (field, row) = (each("Pieces in a box", "Quantity"), each(2, 3, 5))
  tab.type("{field} {row}", each("3", "1,000"))
  tab.click("Save order")
  expect tab.is_visible("Change the size") == (field == "Pieces in a box" and row != 5)
}

test "a box's size is changed after a yes, and its pieces stay as they were" {
  tab = open_tab("/orders/PO-1043")
  tab.click("Amend")
  tab.type("Pieces in a box 1", "24")
  tab.click("Save order")
  expect tab.has_text(
    css("body"),
    "GLV-NIT has had 300 pieces delivered, which would count as boxes of 24 and not of 12.",
  )
  tab.click("Change the size")
  tab.click("00418")
  expect totals(tab) == ["$2,242.50", "$1,305.00", "$937.50"]
}

test "one Escape too many at the list of suppliers doesn't throw away the order" {
  tab = open_tab("/orders")
  tab.click("Enter an order")
  tab.type("Code 1", "glue")
  tab.focus(css("#order-supplier"))
  key_in(tab, "Harbor")
  tab.press("escape")
  tab.press("escape")
  expect tab.value("Code 1") == "glue"
}
