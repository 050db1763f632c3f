import ./documents { BoxSize }
import ./helpers { glove_order, march }

// What came of one item, which is nothing if both are 0.
data Count { good: Pieces, rejected: Pieces } where good + rejected <= 10_000_000_000
data Arrival { box_size: BoxSize, unit: Unit, count: Count }

fn order_for(arrivals: [Arrival]) -> Order {
  items = List.filled_by(arrivals.size, at => {
    Arrival { box_size, unit, .. } = arrivals[at]
    Item { code: "I-{at}", name: "", box_size, quantity: 1, unit, price: 1 }
  })

  Order { ..glove_order(), items }
}

test "any delivery that's opened and saved stays as it was" (arrivals: List<Arrival>) {
  var receipts = List<Receipt>()
  for at, arrival in arrivals {
    Count { good, rejected } = arrival.count
    if good + rejected > 0 {
      receipts.push(Receipt { item: "I-{at}", received: good + rejected, rejected })
    }
  }

  if receipts.is_empty() { return }
  order = order_for(arrivals)
  delivery = Delivery { note: "DN-1", order: order.number, date: march(2), receipts }
  expect DeliveryForm.of(delivery, order).delivery(order) == delivery
}

test "an item that's on a restored note twice is opened as one, with all its rejected pieces" {
  receipts: List<Receipt> = [
    Receipt { item: "G", received: 30, rejected: 4 },
    Receipt { item: "G", received: 20, rejected: 3 },
  ]
  delivery = Delivery { note: "DN-1", order: "PO-1", date: march(2), receipts }
  expect DeliveryForm.of(delivery, glove_order()).receipts(glove_order())
    == [Receipt { item: "G", received: 50, rejected: 7 }]
}

type Few = Int where 0 <= it <= 3
data Typed { box_size: BoxSize, unit: Unit, received: Few, rejected: Few }

test "each row is read in its own item's boxes, and its rejects in pieces" (rows: List<Typed>) {
  nothing = Count { good: 0, rejected: 0 }
  order = order_for(rows.map(row => Arrival { box_size: row.box_size, unit: :box, count: nothing }))
  var tallies = List<Tally>(), expected = List<(Text, Int, Int)>()
  for at, row in rows {
    Typed { box_size, unit, received, rejected } = row
    tallies.push(Tally { item: "I-{at}", received: "{received}", unit, rejected: "{rejected}" })
    expected.push(("I-{at}", if unit == :box { received * box_size } else { received }, rejected))
  }

  entry = DeliveryForm { note: "DN-1", date: march(2), tallies }
  if expected.any(((_, received, rejected)) => rejected > received) {
    expect entry.receipts(order) fails Slip { .. }
  } else {
    expect entry.receipts(order).map(it => (it.item, Int(it.received), Int(it.rejected)))
      == expected.filter(((_, received, _)) => received > 0)
  }
}

test "a count of rejects that can't be read is never taken for none" {
  tally = Tally { item: "G", received: "5", unit: :box, rejected: each("two", "1.5", "-1") }
  entry = DeliveryForm { note: "DN-1", date: march(2), tallies: [tally] }
  expect entry.delivery(glove_order()) fails Slip { message: "G needs a whole number rejected." }
}
