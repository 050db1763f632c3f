// Turns the few keys that a clerk presses into a whole cell, and fills in what follows from it.
import text_search
import ./documents { Item, Order, Unit, is_same_name, name_key }
import ./draft { Draft, Field, KeyedLine, read_quantity }
import ./money { price_text, read_price }

pub fn key_cell(
  edit draft: Draft,
  orders: [Order],
  row: Size,
  field: Field,
  typed: Str,
  is_pasted: Bool = false,
) {
  while draft.lines.size <= row { draft.lines.push(KeyedLine {}) }
  text = typed.trim()
  var line = draft.lines[row]
  match field {
    :order => line.order = order_number(orders, text)
    :item => key_item(edit line, orders, order_at(draft, row), text, is_pasted)
    :quantity => line.quantity = read_quantity(text).map(it => it.with_commas()) else text
    :unit => line.unit = read_unit(text)?.name else text
    :price => line.price = read_price(text).map(price_text) else text
  }

  if draft.supplier.is_blank() {
    draft.supplier = find_order(orders, line.order)?.supplier else ""
  }

  draft.lines[row] = line
  drop_blank_end(edit draft)
}

// Keys each cell of a block, whose first goes in the row `top` and the column `left`. Cells that
// fall beyond the price are left out, since the page works those columns out.
pub fn paste_rows(edit draft: Draft, orders: [Order], top: Size, left: Size, rows: [List<Text>]) {
  for down, cells in rows {
    for across, typed in cells {
      field = Field.all.get(left + across) else break
      is_unit_left_out = field == :unit and typed.is_blank()
      text = if is_unit_left_out {
        ordered_unit(draft, orders, top + down)?.name else ""
      } else {
        typed
      }

      key_cell(edit draft, orders, top + down, field, text, is_pasted: true)
    }
  }
}

fn ordered_unit(draft: Draft, orders: [Order], row: Int) -> Unit? {
  ordered_item(orders, try draft.lines.get(row))?.unit
}

pub fn remove_row(edit draft: Draft, row: Size) {
  if row < draft.lines.size { _ = draft.lines.remove(row) }
  drop_blank_end(edit draft)
}

fn drop_blank_end(edit draft: Draft) {
  while draft.lines.last()?.is_blank() == true { _ = draft.lines.pop() }
}

// The price is never filled in from the order, since it's the invoice's price that's being tested.
fn key_item(edit line: KeyedLine, orders: [Order], order: Str, text: Str, is_pasted: Bool) {
  line.item = text.upper_ascii()
  if text.is_empty() { return }
  line.order = order
  item = find_item(find_order(orders, order) else return, text, is_pasted) else return
  line.item = item.code
  if line.unit.is_empty() { line.unit = item.unit.name }
}

// A row's own order number, or else the nearest above it.
pub fn order_at(draft: Draft, row: Size) -> Text {
  above = draft.lines[..min(row + 1, draft.lines.size)]
  above.last_where(line => not line.order.is_empty())?.order else ""
}

pub fn find_order(orders: [Order], number: Str) -> read Order? {
  orders.first_where(order => order.number == number)
}

pub fn ordered_item(orders: [Order], keyed: KeyedLine) -> Item? {
  order = try find_order(orders, keyed.order)
  order.items[try order.place_of(keyed.item)]
}

pub fn pieces_of(keyed: KeyedLine, item: Item) -> Int? {
  (try read_quantity(keyed.quantity)) * item.pieces_in(try Unit.from_name(keyed.unit))
}

// "1041" is enough for PO-1041, but "104" isn't, as that could be an order that hasn't been
// entered.
pub fn order_number(orders: [Order], typed: Str) -> Text {
  if name_key(typed).is_empty() { return typed }
  if orders.first_where(order => is_same_name(order.number, typed)) is some(order) {
    return order.number
  }

  match orders.filter(order => without_prefix(order.number) == name_key(typed)) {
    [only] => only.number
    else => typed.upper_ascii()
  }
}

fn without_prefix(number: Str) -> Text {
  key = name_key(number)
  key[key.bytes.find_where(c => c.is_digit()) else 0..]
}

// Takes a whole code, or a few letters that fit only one item. Text with a digit in it has to be a
// whole code, or else CTN-4 would be paid for as CTN-40. Nobody watches each cell of a paste, so
// that takes a whole description in place of a few letters.
fn find_item(order: Order, typed: Str, is_pasted: Bool) -> Item? {
  if order.items.first_where(item => is_same_name(item.code, typed)) is some(item) { return item }
  if name_key(typed).is_empty() { return none }
  if not is_pasted and typed.bytes.any(c => c.is_digit()) { return none }
  fitting = if is_pasted {
    order.items.filter(item => is_same_name(item.name, typed))
  } else {
    items_like(order, typed)
  }

  [only] = fitting else return none
  only
}

pub fn items_like(order: Order, typed: Str) -> List<Item> {
  order.items.filter(item => {
    name_key(item.code).starts_with(name_key(typed))
      or text_search.contains(item.name, typed.trim())
  })
}

// The supplier's own orders come first.
pub fn orders_like(orders: [Order], supplier: Str, typed: Str) -> List<Order> {
  found = orders.reversed().filter(order => name_key(order.number).contains(name_key(typed)))
  found.sorted_by(order => not is_same_name(order.supplier, supplier))
}

fn read_unit(typed: Str) -> Unit? {
  match name_key(typed)[..] {
    "b" | "bo" | "bx" | "box" | "boxes" | "case" | "cases" | "cs" => :box
    "p" | "pc" | "pcs" | "piece" | "pieces" | "e" | "ea" | "each" => :piece
    else => none
  }
}
