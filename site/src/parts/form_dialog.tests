import test_tabs { BrowserTab, css, open_tab }
import ../helpers { key_in }

with test_tabs

// A paper that's open for correction, and all its fields in turn, with the Save button after them.
fn open_form() -> (BrowserTab, List<Text>) {
  (address, paper, stops) = each(
    (
      "/deliveries",
      "BW-881",
      "Delivery note|Date|GLV-NIT received|GLV-NIT unit|GLV-NIT rejected|GOG-CLR received|GOG-CLR unit|GOG-CLR rejected|Save delivery",
    ),
    (
      "/invoices/4",
      "HC-310",
      "Credit note number|Date|Printed total|Quantity 1|Unit 1|Amount 1|Went back 1|Quantity 2|Unit 2|Amount 2|Went back 2|Save credit note",
    ),
  )
  tab = open_tab(address)
  tab.click(paper)
  (tab, stops.split('|').list().map(stop => "{stop}"))
}

test "Enter stops at every field, Shift+Enter goes back, and neither saves from a field" {
  (tab, stops) = open_form()
  tab.type(stops[0], "X-1")
  for stop in stops[1..] {
    tab.press("enter")
    expect tab.count(css("dialog")) == 1 and tab.is_focused(stop)
  }

  for stop in reverse stops[..stops.size - 1] {
    tab.press("shift+enter")
    expect tab.count(css("dialog")) == 1 and tab.is_focused(stop)
  }

  tab.press("shift+enter")
  expect tab.is_focused(stops[0]) and not tab.is_enabled("Undo")
}

test "Ctrl+Enter saves from every field" {
  (tab, stops) = open_form()
  tab.type(stops[0], "X-1")
  tab.press_in(stops[each(0..stops.size)], "ctrl+enter")
  expect tab.count(css("dialog")) == 0 and tab.is_visible("X-1")
}

test "typing replaces what's in the field that Enter goes to, as it does in the grid" {
  (tab, stops) = open_form()
  tab.press_in("Date", "enter")
  key_in(tab, "7")
  expect tab.value(stops[2]) == "7"
}

test "Escape closes a form at once just when nothing has been typed in it" {
  (address, opener, field) = each(
    ("/orders", "Enter an order", "Order number"),
    ("/orders/PO-1044", "Amend", "Quantity 1"),
    ("/orders/PO-1044", "Enter a delivery", "STRAP-12 received"),
    ("/invoices/9", "Enter a credit note", "Amount 2"),
    ("/invoices/4", "HC-310", "Quantity 1"),
    ("/deliveries", "BW-881", "GLV-NIT rejected"),
  )
  tab = open_tab(address)
  tab.click(opener)
  tab.press("escape")
  expect tab.count(css("dialog")) == 0

  tab.click(opener)
  tab.type(field, "7")
  for _ in 0..4 { tab.press("escape") }
  expect tab.value(field) == "7"
  tab.press("escape")
  tab.click("Discard")
  expect tab.count(css("dialog")) == 0
}

test "a delivery or a credit note isn't saved under a date that wasn't keyed" {
  set_time_limit(120s)
  (address, paper, button) =
    each(("/deliveries", "BW-881", "Save delivery"), ("/invoices/4", "HC-310", "Save credit note"))
  tab = open_tab(address)
  tab.click(paper)
  before = tab.stored(:unsent, "journal")
  tab.focus("Date")
  key_in(tab, each("13052026", "121526"))
  tab.click(button)
  expect tab.count(css("dialog")) == 1 and tab.stored(:unsent, "journal") == before
}
