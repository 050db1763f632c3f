import ./documents { Quantity }
import ./helpers { glove_order }
import ./money { Price }

data Figures { box_size: BoxSize, quantity: Quantity, unit: Unit, price: Price }

test "any order that's opened and saved stays as it was" (
  tolerance: Tolerance,
  first: Figures,
  rest: List<Figures>,
) {
  var items = List<Item>()
  for at, figures in [first] + rest {
    Figures { box_size, quantity, unit, price } = figures
    items.push(Item { code: "I-{at}", name: "Item {at}", box_size, quantity, unit, price })
  }

  order = Order { ..glove_order(), tolerance, items }
  expect OrderForm.of(order).order([]) == order
}

test "two items can't have codes that would be keyed alike" {
  var entry = OrderForm.of(glove_order())
  entry.items.push(ItemForm { ..entry.items[0], code: "g." })
  expect entry.order([]) fails Slip { message: "G. is on the order twice." }
}
