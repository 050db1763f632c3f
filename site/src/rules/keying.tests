import ./helpers { glove_order }

fn orders() -> List<Order> {
  gloves = glove_order().items[0]
  items: List<Item> = [
    Item { ..gloves, code: "GLV-40", name: "Work gloves" },
    Item { ..gloves, code: "GOG-7", name: "Work goggles", unit: :piece },
  ]
  [Order { ..glove_order(), number: "PO-1041", items }]
}

fn keyed(cells: [(Size, Field, Str)]) -> Draft {
  var draft = Draft {}
  for (row, field, typed) in cells { key_cell(edit draft, orders(), row, field, typed) }
  draft
}

test "an order is found by its digits, and brings its supplier" {
  draft = keyed([(0, :order, each("1041", " po1041 "))])
  expect draft.lines[0].order == "PO-1041" and draft.supplier == "Acme"
  expect keyed([(0, :order, "po-104")]).lines[0].order == "PO-104"
}

test "an item takes the order above it and the order's unit, but not its price" {
  draft = keyed([(0, :order, "1041"), (2, :item, "gogg")])
  expect draft.lines[2] == KeyedLine { order: "PO-1041", item: "GOG-7", unit: "piece" }
}

test "an item isn't guessed at" {
  typed = each("WORK", "GLV-4", "G")
  expect keyed([(0, :order, "1041"), (0, :item, typed)]).lines[0].item == typed
}

test "cells are tidied, and what can't be read is kept as it was typed" {
  expect keyed([(0, :quantity, "1200"), (0, :unit, "EA"), (0, :price, "$.5")]).lines
    == [KeyedLine { quantity: "1,200", unit: "piece", price: "0.50" }]
  expect keyed([(0, :quantity, "1o"), (0, :unit, "kg"), (0, :price, "1,5")]).lines
    == [KeyedLine { quantity: "1o", unit: "kg", price: "1,5" }]
}

test "clearing the last row drops it" {
  expect keyed([(3, :price, "2"), (3, :price, "")]).lines.is_empty()
}

test "the supplier's own orders are offered first" {
  all = orders() + [Order { ..glove_order(), number: "PO-1042", supplier: "Apex" }]
  expect orders_like(all, "Acme", "104").map(order => order.number) == ["PO-1041", "PO-1042"]
}

test "a line that's pasted with no unit takes its own item's, and not the old line's" {
  var draft = keyed([(0, :order, "1041"), (0, :item, "gloves")])
  paste_rows(edit draft, orders(), 0, 0, [["1041", "GOG-7", "3", "", "20"]])
  expect draft.lines[0].unit == "piece"
}

test "a whole line is pasted the same, whatever was in its row" (was: KeyedLine) {
  cells: List<Text> = [
    each("1041", "PO-9", ""),
    each("gloves", "work gloves", "GOG-7", "X-1", ""),
    each("3", ""),
    each("", "bx", "ea"),
    "20",
  ]
  var over = Draft { lines: [was] }, fresh = Draft {}
  paste_rows(edit over, orders(), 0, 0, [cells])
  paste_rows(edit fresh, orders(), 0, 0, [cells])
  expect over.lines == fresh.lines
}

fn on_glove_order(typed: Str) -> Text {
  var draft = Draft { lines: [KeyedLine { order: "PO-1" }] }
  key_cell(edit draft, [glove_order()], 0, :item, typed)
  draft.lines[0].item
}

test "a dash isn't taken for an order's only item" { expect on_glove_order("-") == "-" }

test "a key finds an order's only item just when it's a letter of its name" {
  typed = "{Char(u8(each(33..127)))}"
  expect (on_glove_order(typed) == "G") == "gloves".contains(typed.lower_ascii())
}

// Two items share a description, one has none, and one is described by another's code.
fn stores_order() -> Order {
  described: List<(Text, Text)> = [
    ("STR-16", "Pallet strap"), ("CTN-40", "Carton, 40 cm"), ("NUT-6", "Lock nut"),
    ("NUT-8", "Lock-nut"), ("PIN", ""), ("PEG", "Pin"),
  ]
  items = described.map(((code, name)) => Item { ..glove_order().items[0], code, name })
  Order { ..glove_order(), items }
}

fn found_by_pasting(text: Str) -> Text? {
  var draft = Draft {}
  paste_rows(edit draft, [stores_order()], 0, 0, [["PO-1", text, "2", "box", "15"]])
  ordered_item([stores_order()], draft.lines[0])?.code
}

test "no piece of a code or a description finds a pasted item, and all of one does" {
  wholes: Map<Text, Text> = Map.of_pairs([
    ("str16", "STR-16"), ("palletstrap", "STR-16"), ("ctn40", "CTN-40"), ("carton40cm", "CTN-40"),
    ("nut6", "NUT-6"), ("nut8", "NUT-8"), ("pin", "PIN"), ("peg", "PEG"),
  ])
  item = each(stores_order().items)
  text = "{item.code} {item.name}s"
  for from in 0..text.size {
    for to in from..=text.size {
      plain = text[from..to].lower_ascii().replace("-", "").replace(",", "").replace(" ", "")
      expect found_by_pasting(text[from..to]) == wholes.get(plain)
    }
  }
}

expect found_by_pasting(" PÄLLET\u{a0}\u{2013}Strap. ") == "STR-16"
