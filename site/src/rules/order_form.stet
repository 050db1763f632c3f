// An order as it's being typed.
import ./documents { BoxSize, Item, Order, Tolerance, Unit, is_same_name, name_key }
import ./draft { read_quantity }
import ./money {
  amount_text, percent_text, price_text, read_count, read_money, read_percent, read_price,
}
import ./refusal { Slip }

pub data ItemForm {
  code: Text = "",
  name: Text = "",
  box_size: Text = "",
  quantity: Text = "",
  unit: Unit = :box,
  price: Text = "",
}

pub data OrderForm {
  number: Text = "",
  supplier: Text = "",
  percent: Text = "2",
  cash: Text = "25.00",
  items: List<ItemForm> = [ItemForm {}],
}

pub fn OrderForm.of(order: Order) -> OrderForm {
  items = order.items.map(item => ItemForm {
    code: item.code,
    name: item.name,
    box_size: item.box_size.with_commas(),
    quantity: item.quantity.with_commas(),
    unit: item.unit,
    price: price_text(item.price),
  })

  OrderForm {
    number: order.number,
    supplier: order.supplier,
    percent: percent_text(order.tolerance.percent).replace("%", ""),
    cash: amount_text(order.tolerance.cash),
    items: items + [ItemForm {}],
  }
}

pub fn ItemForm.is_blank(self) -> Bool { self == ItemForm { unit: @unit } }

// `others` are the other orders, whose numbers this one's mustn't be mistaken for.
pub fn OrderForm.order(self, others: [Order]) -> Order {
  number = @number.trim().upper_ascii()
  if name_key(number).is_empty() { fail Slip { message: "Enter the order’s number." } }

  // The number goes in the order's address, where such a part would mean a folder.
  if number.split('/').list().any(part => part is "." | "..") {
    fail Slip { message: "An order’s number can’t have only dots next to a slash." }
  }

  if others.first_where(other => is_same_name(other.number, number)) is some(other) {
    fail Slip { message: "There’s already an order {other.number}." }
  }

  if name_key(@supplier).is_empty() { fail Slip { message: "Enter the supplier." } }
  Order { number, supplier: @supplier.trim(), tolerance: @tolerance(), items: read_items(@items) }
}

fn OrderForm.tolerance(self) -> Tolerance {
  percent = read_percent(@percent)
    else fail Slip { message: "The price tolerance is a percentage, from 0 to 100." }
  cash = read_money(@cash)
    else fail Slip { message: "The cash tolerance is an amount, such as 25.00." }
  Tolerance { percent, cash }
}

fn read_items(rows: [ItemForm]) -> List<Item> {
  var items = List<Item>()
  for row, typed in rows {
    if typed.is_blank() { continue }
    item = read_item(typed, row + 1)
    if items.any(other => is_same_name(other.code, item.code)) {
      fail Slip { message: "{item.code} is on the order twice." }
    }

    items.push(item)
  }

  if items.is_empty() { fail Slip { message: "Enter at least one item." } }
  items
}

// The size of a box is never assumed, since a wrong one would misprice every box that's billed.
fn read_item(typed: ItemForm, row: Int) -> Item {
  code = typed.code.trim().upper_ascii()
  if name_key(code).is_empty() { fail Slip { message: "Item {row} needs a code." } }
  box_size = BoxSize.of(read_count(typed.box_size) else 0)
    else fail Slip { message: "{code} needs the number of pieces in a box, from 1 to 10,000." }
  quantity = read_quantity(typed.quantity)
    else fail Slip { message: "{code} needs a quantity, from 1 to 1,000,000." }
  price = read_price(typed.price) else fail Slip { message: "{code} needs a price, such as 31.25." }
  Item { code, name: typed.name.trim(), box_size, quantity, unit: typed.unit, price }
}
