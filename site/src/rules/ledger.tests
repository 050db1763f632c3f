import ./documents { Receipt }
import ./helpers { acme_invoice, glove_delivery, glove_line, glove_order }

fn with_order() -> Ledger {
  var ledger = Ledger()
  ledger.open(glove_order())
  ledger
}

// The items' codes are their places on the order.
fn with_items(count: Size) -> Ledger {
  items = List.filled_by(count, at => Item { ..glove_order().items[0], code: "{at}" })
  var ledger = Ledger()
  ledger.open(Order { ..glove_order(), items })
  ledger
}

fn delivery_of(receipts: List<Receipt>) -> Delivery {
  Delivery { ..glove_delivery("DN-1", 2, 0), receipts }
}

fn Ledger.matched(self) -> List<(Int, Int)> {
  @accounts["PO-1"].charges.map(charge => (charge.source.invoice, Int(charge.matched)))
}

test "an order, an item or a delivery note can't be entered twice" {
  var ledger = with_order()
  expect ledger.open(glove_order()) fails Refusal.repeated_order("PO-1")
  doubled = Order {
    ..glove_order(),
    number: "PO-2",
    items: glove_order().items + glove_order().items,
  }

  expect ledger.open(doubled) fails Refusal.repeated_item("G")
  ledger.receive(glove_delivery("DN-1", 2, 10))
  expect ledger.receive(glove_delivery("dn 1", 3, 10)) fails Refusal.repeated_note("dn 1", "PO-1")
}

test "a note can't be entered twice, whichever items it's for each time" {
  var ledger = with_items(3)
  ledger.receive(delivery_of([Receipt { item: each("0", "1", "2"), received: 5 }]))
  again = delivery_of([Receipt { item: each("0", "1", "2"), received: 5 }])
  expect ledger.receive(again) fails Refusal.repeated_note("DN-1", "PO-1")
}

test "each item of a long note keeps its own counts" {
  var ledger = with_items(6)
  ledger.receive(delivery_of([5, 4, 3, 2, 1, 0].map(at => {
    Receipt { item: "{at}", received: 20 + at, rejected: 1 + at }
  })))

  expect ledger.accounts["PO-1"].stocks.map(stock => (stock.received(), stock.rejected()))
    == [(20, 1), (21, 2), (22, 3), (23, 4), (24, 5), (25, 6)]
}

test "a probable duplicate draws nothing until it's released, and then joins the back" {
  var ledger = with_order()
  ledger.receive(glove_delivery("DN-1", 2, 70))
  ledger.post(1, acme_invoice("A-1", 3, [glove_line(3, :box, 20)]))
  ledger.post(2, acme_invoice("A-2", 4, [glove_line(3, :box, 20)]))
  ledger.post(3, acme_invoice("A-3", 5, [glove_line(2, :box, 20)]))
  expect ledger.matched() == [(1, 30), (3, 20)]

  ledger.release(2, [Suspicion { twin: 3, likeness: :close_date }])
  expect ledger.matched() == [(1, 30), (3, 20)]
  ledger.release(2, [Suspicion { twin: 1, likeness: :close_date }])
  ledger.release(2, [Suspicion { twin: 1, likeness: :close_date }])
  expect ledger.matched() == [(1, 30), (3, 20), (2, 20)]
}

test "an invoice that awaits its turn draws nothing until its release, though it's like no other" {
  var ledger = with_order()
  ledger.receive(glove_delivery("DN-1", 2, 40))
  ledger.post(1, acme_invoice("A-1", 3, [glove_line(3, :box, 20)]), awaits_turn: true)
  ledger.post(2, acme_invoice("A-2", 4, [glove_line(2, :box, 20)]))
  expect ledger.matched() == [(2, 20)] and ledger.invoices[1].suspicion is none
  for id in [1, 1, 2] { ledger.release(id, []) }
  expect ledger.matched() == [(2, 20), (1, 20)]
}

test "the twin is the invoice with the strongest likeness" {
  var ledger = with_order()
  ledger.post(1, acme_invoice("A-1", 3, [glove_line(3, :box, 20)]))
  ledger.post(2, acme_invoice("A-2", 20, [glove_line(1, :box, 20)]))
  ledger.post(3, acme_invoice("A-2", 4, [glove_line(3, :box, 20)]))
  expect ledger.invoices[3].suspicion == Suspicion { twin: 2, likeness: :same_number }
}

test "one supplier can't draw on another's order" {
  var ledger = with_order()
  ledger.receive(glove_delivery("DN-1", 2, 70))
  ledger.post(1, Invoice { ..acme_invoice("A-1", 3, [glove_line(3, :box, 20)]), supplier: "Apex" })
  expect ledger.matched() == []
}

test "a supplier is known whatever its case and punctuation" {
  expect placement(with_order().accounts, "ACME.", glove_line(1, :box, 20)) == :at(0)
}
