import test_tabs { css, open_tab, role }
import ./helpers { grid_cell, key_in }

with test_tabs

test "the shortcuts work from a field, from the grid and from nowhere" {
  tab = open_tab("/")
  tab.press("alt+i")
  expect tab.address() == "/invoices"
  tab.press("alt+k")
  tab.click(grid_cell(1, 3))
  tab.press("f1")
  expect tab.is_visible("How a line is matched") and tab.is_visible("Credit notes")
  tab.press("escape")
  tab.press("alt+i")
  expect tab.address() == "/invoices"
}

test "the palette finds a command by its name" {
  tab = open_tab("/invoices")
  tab.press("ctrl+k")
  key_in(tab, "rules|")
  expect tab.is_visible("How a line is matched") and tab.count(role(:dialog)) == 1
}

test "Escape closes a form at once just when nothing has been typed in it" {
  (address, opener, field) = each(
    ("/orders", "Enter an order", "Order number"),
    ("/orders/PO-1044", "Amend", "Quantity 1"),
    ("/orders/PO-1044", "Enter a delivery", "STRAP-12 received"),
    ("/invoices/9", "Enter a credit note", "Amount 2"),
    ("/invoices/4", "HC-310", "Quantity 1"),
    ("/deliveries", "BW-881", "GLV-NIT rejected"),
  )
  tab = open_tab(address)
  tab.click(opener)
  tab.press("escape")
  expect tab.count(css("dialog")) == 0

  tab.click(opener)
  tab.type(field, "7")
  for _ in 0..4 { tab.press("escape") }
  expect tab.value(field) == "7"
  tab.press("escape")
  tab.click("Discard")
  expect tab.count(css("dialog")) == 0
}

test "a delivery or a credit note isn't saved under a date that wasn't keyed" {
  set_time_limit(120s)
  (address, paper, button) =
    each(("/deliveries", "BW-881", "Save delivery"), ("/invoices/4", "HC-310", "Save credit note"))
  tab = open_tab(address)
  tab.click(paper)
  before = tab.stored(:unsent, "journal")
  tab.focus("Date")
  key_in(tab, each("13052026", "121526"))
  tab.click(button)
  expect tab.count(css("dialog")) == 1 and tab.stored(:unsent, "journal") == before
}
