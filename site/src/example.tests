// The example in README.md, step by step. If this has to change, so does that.
import test_tabs { css, open_tab }
import ./helpers { figures, fill, holds, key_in, last_toast, open_invoice }

with test_tabs

test "the README's example runs as shown" {
  tab = open_tab("/")
  tab.click("Start your own books")

  tab.click("Enter an order")
  fill(tab, [
    ("Order number", "PO-7"),
    (css("#order-supplier"), "Acme"),
    ("Code 1", "GLUE"),
    ("Description 1", "Wood glue"),
    ("Pieces in a box 1", "12"),
    ("Quantity 1", "10"),
    ("Unit price 1", "10"),
  ])
  expect tab.value("Tolerance on a price, %") == "2"
    and tab.value("Tolerance on the order, $") == "25.00"
  tab.click("Save order")

  tab.press("alt+n")
  fill(tab, [("Order", "PO-7"), ("Delivery note", "DN-1"), ("GLUE received", "8")])
  tab.click("Save delivery")

  tab.click("Key")
  key_in(tab, "Acme|A-1||100|")
  key_in(tab, "7|GLUE|10||10|")
  tab.press("ctrl+enter")
  expect last_toast(tab) == "Posted A-1: $80.00 payable, $20.00 held."

  open_invoice(tab, "A-1")
  expect figures(tab) == "Invoiced $100.00, Payable now $80.00, Held $20.00"
  expect holds(tab) == ["GLUE Not delivered $20.00 24 pieces billed, and not yet delivered."]

  tab.press("alt+n")
  fill(tab, [("Order", "PO-7"), ("Delivery note", "DN-2"), ("GLUE received", "2")])
  tab.click("Save delivery")
  expect last_toast(tab) == "Entered DN-2. It clears $20.00 of holds."
  expect figures(tab) == "Invoiced $100.00, Payable now $100.00, Held $0.00"
}
