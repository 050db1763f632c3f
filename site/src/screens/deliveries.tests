import test_tabs { open_tab }
import ../helpers { rows }

with test_tabs

test "the deliveries are listed, the newest first" {
  tab = open_tab("/deliveries")
  expect rows(tab, "main").size == 6
  expect rows(tab, "main")[2]
    == "BW-881 | 2027-02-17 | PO-1043 | Brightwell Safety | GLV-NIT, GOG-CLR | 450 | 24"
}
