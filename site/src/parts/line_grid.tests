import test_tabs { BrowserTab, css, open_tab, role }
import ../helpers {
  deliver, glue_order, grid_cell, key_in, open_delivered, open_orders, rows, totals, type_delivery,
}
import ../rules/documents { Item, Order }

with test_tabs

test "the sample invoice is matched line by line" {
  tab = open_tab("/")
  expect rows(tab, ".lines")[..4] == [
    "PO-1041 | CTN-40 Shipping carton, 40 cm | 36 | box | 31.25 | 900 | $1,125.00 | $1,125.00 | – | Matched",
    "PO-1041 | LBL-A6 Shipping label, A6 | 15,000 | piece | 0.048 | 15,000 | $720.00 | $720.00 | – | $7.50 over, tolerated",
    "PO-1041 | WRAP-50 Stretch wrap, 50 cm | 12 | box | 74.40 | 72 | $892.80 | $744.00 | $148.80 | Rejected",
    "PO-1041 | TAPE-48 Packing tape, 48 mm | 5 | box | 64.80 | 180 | $324.00 | – | $324.00 | Not delivered",
  ]
  expect totals(tab) == ["$3,061.80", "$2,589.00", "$472.80"]
}

test "lines are keyed with Enter alone, and the order carries down" {
  tab = open_tab("/")
  tab.click(grid_cell(5, 1))
  key_in(tab, "|ctn|10|p|1.25|1044|strap|2||88|")
  expect rows(tab, ".lines")[4..6] == [
    "PO-1041 | CTN-40 Shipping carton, 40 cm | 10 | piece | 1.25 | 10 | $12.50 | – | $12.50 | Not delivered",
    "PO-1044 | STRAP-12 Pallet strap, 12 mm | 2 | box | 88.00 | 8 | $176.00 | – | $176.00 | Not delivered",
  ]
}

test "typing replaces a cell, Escape leaves it, and an arrow keeps it" {
  tab = open_tab("/")
  tab.click(grid_cell(1, 3))
  key_in(tab, "99")
  tab.press("escape")
  expect tab.texts(grid_cell(1, 3)) == ["36"]
  key_in(tab, "20")
  tab.press("down")
  key_in(tab, "500")
  tab.press("shift+tab")
  tab.reload()
  expect tab.texts(grid_cell(1, 7)) == ["$625.00"] and tab.texts(grid_cell(2, 7)) == ["$24.00"]
}

test "a slip is marked, and the lines below it keep their own figures" {
  tab = open_tab("/")
  tab.click(grid_cell(2, 5))
  key_in(tab, "0,048|")
  expect tab.texts(css(".slip")) == ["0,048"]
  expect tab.texts(grid_cell(2, 10)) == ["Needs a price, such as 31.25"]
  expect tab.texts(grid_cell(3, 8)) == ["$744.00"]
  expect totals(tab) == ["$2,341.80", "$1,869.00", "$472.80"]
}

test "an item is picked from the order's own, by the arrows or by a click" {
  tab = open_tab("/")
  tab.click(grid_cell(5, 2))
  key_in(tab, "ship")
  expect tab.texts(role(:option)) == ["CTN-40 Shipping carton, 40 cm", "LBL-A6 Shipping label, A6"]
  tab.press("down")
  tab.press("down")
  key_in(tab, "|2||23.75|10")
  tab.click(css("[role=option]", text: "PO-1044 Harbor Packaging"))
  key_in(tab, "strap|")
  expect rows(tab, ".lines")[4]
    .starts_with("PO-1041 | LBL-A6 Shipping label, A6 | 2 | box | 23.75 | 1,000")
  expect rows(tab, ".lines")[5].starts_with("PO-1044 | STRAP-12 Pallet strap, 12 mm |  | box")
}

test "lines are pasted from a spreadsheet, and the grid grows to take them" {
  tab = open_tab("/")
  tab.click(grid_cell(5, 1))
  tab.paste(
    css("[role=grid]"),
    "1041\tctn-40\t1\tBX\t$31.25\t31.25\n\tpacking tape 48 mm\t36\tea\t1.80\n1044\tstrap 12\t1\t\t88\n",
  )
  expect tab.texts(css(".lines td:nth-child(7)"))[4..] == ["$31.25", "$64.80", "$88.00", ""]
}

test "a line is removed whole, and Delete clears a block" {
  tab = open_tab("/")
  tab.click(grid_cell(2, 4))
  tab.press("ctrl+delete")
  expect tab.texts(css(".lines td:nth-child(3)")) == ["36", "12", "5", "", ""]
  tab.click(grid_cell(1, 3))
  tab.press("shift+down")
  tab.press("delete")
  expect tab.texts(css(".lines td:nth-child(3)")) == ["", "", "5", "", ""]
}

test "a half-typed cell is kept when the clerk clicks away" {
  tab = open_tab("/")
  tab.click(grid_cell(1, 3))
  key_in(tab, "12")
  tab.click("Invoices")
  tab.click("Key")
  expect tab.texts(grid_cell(1, 3)) == ["12"]
}

test "boxes are shown as pieces before the price is keyed" {
  tab = open_tab("/")
  tab.click(grid_cell(5, 2))
  key_in(tab, "tape|3|")
  expect tab.texts(grid_cell(5, 6)) == ["108"]
}

test "on a long invoice, the current cell stays in sight" {
  tab = open_tab("/")
  tab.click(grid_cell(5, 1))
  tab.paste(css("[role=grid]"), "1041\tctn-40\t1\tp\t1.25\n".repeat(30))
  for _ in 0..28 { tab.press("down") }
  key_in(tab, "||2|||||")
  (cell, box) = (tab.bounding_box(css(".is-current")), tab.bounding_box(css(".lines")))
  expect box.y <= cell.y and cell.y + cell.height <= box.y + box.height
  expect tab.texts(grid_cell(33, 7)) == ["$2.50"]
}

// 10 boxes of STR-16 have come, and three lines are pasted, each for $30.
fn with_pallet_pasted() -> BrowserTab {
  strap = Item {
    code: "STR-16",
    name: "Pallet strap",
    box_size: 4,
    quantity: 10,
    unit: :box,
    price: 20,
  }

  tab = open_orders([glue_order("PO-7"), Order { ..glue_order("PO-8"), items: [strap] }])
  deliver(tab, "DN-1", 10, order: "PO-8")
  lines = ["pallet", "pallet strap", "str 16"].map(item => "PO-8\t{item}\t2\tbox\t15.00\n")
  tab.click(grid_cell(1, 1))
  tab.paste(css("[role=grid]"), lines.join(""))
  tab
}

test "a pasted charge for a pallet isn't paid as pallet straps" {
  tab = with_pallet_pasted()
  expect tab.texts(css(".lines td:nth-child(10)"))[..3]
    == ["Not on the order", "Matched", "Matched"]
  expect totals(tab) == ["$90.00", "$60.00", "$30.00"]
}

test "keying that word still finds the item, but going through its cell doesn't" {
  tab = with_pallet_pasted()
  tab.click(grid_cell(1, 1))
  key_in(tab, "|pal")
  tab.press("escape")
  tab.press("f2")
  key_in(tab, "|")
  expect totals(tab) == ["$90.00", "$60.00", "$30.00"]
  tab.click(grid_cell(1, 2))
  key_in(tab, each("pallet|", "PALLET|"))
  expect tab.texts(grid_cell(1, 2)) == ["STR-16 Pallet strap"]
  expect totals(tab) == ["$90.00", "$90.00", "$0.00"]
}

test "a half-keyed cell is kept through a dialog, and keying goes on from it" {
  tab = open_delivered(5)
  tab.press_in("Invoice number", "enter")
  key_in(tab, "|50|7|GLUE|5")
  if each(false, true) {
    for key in ["f1", "escape"] { tab.press(key) }
  } else {
    type_delivery(tab, "DN-2", 1)
    tab.press("ctrl+enter")
  }

  key_in(tab, "||10|")
  expect rows(tab, ".lines")[0]
    == "PO-7 | GLUE Wood glue | 5 | box | 10.00 | 60 | $50.00 | $50.00 | – | Matched"
}

test "whichever dialog interrupts whichever cell, the line comes out as it was keyed" {
  tab = open_orders([glue_order("PO-7")])
  (shortcut, is_cell_open) = (each("f1", "alt+n", "ctrl+k"), each(true, false))
  tab.click(grid_cell(1, 1))
  for typed in ["7", "GLUE", "24", "p", "0.50"] {
    key_in(tab, if is_cell_open { typed } else { "{typed}|" })
    tab.press(shortcut)
    expect tab.count(css("dialog")) == 1
    tab.press("escape")
    expect tab.is_focused(css("[role=grid]"))
    if is_cell_open { tab.press("enter") }
  }

  expect rows(tab, ".lines")[0]
    .starts_with("PO-7 | GLUE Wood glue | 24 | piece | 0.50 | 24 | $12.00")
}
