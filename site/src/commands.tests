import test_tabs { open_tab, role }
import ./helpers { grid_cell, key_in }

with test_tabs

test "the shortcuts work from a field, from the grid and from nowhere" {
  tab = open_tab("/")
  tab.press("alt+i")
  expect tab.address() == "/invoices"
  tab.press("alt+k")
  tab.click(grid_cell(1, 3))
  tab.press("f1")
  expect tab.is_visible("How a line is matched") and tab.is_visible("Credit notes")
  tab.press("escape")
  tab.press("alt+i")
  expect tab.address() == "/invoices"
}

test "the palette finds a command by its name" {
  tab = open_tab("/invoices")
  tab.press("ctrl+k")
  key_in(tab, "rules|")
  expect tab.is_visible("How a line is matched") and tab.count(role(:dialog)) == 1
}
