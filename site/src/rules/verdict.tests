import ./helpers { acme_invoice, glove_delivery, glove_line, glove_order }

fn with_delivery(received: Pieces, rejected: Pieces) -> Ledger {
  var ledger = Ledger()
  ledger.open(glove_order())
  ledger.receive(glove_delivery("DN-1", 2, received, rejected: rejected))
  ledger
}

// The payable amount, and then each hold.
fn outcome(ledger: Ledger, id: Int) -> List<Text> {
  verdict = judge(ledger, id, ledger.invoices[id])
  holds = verdict.lines.flat_map(line => line.holds)
  ["{verdict.payable()}"] + holds.map(hold => "{hold.reason.name} {hold.pieces} {hold.amount}")
}

test "one line can be held for four reasons, which clear as deliveries come" {
  var ledger = with_delivery(60, 5)
  ledger.post(1, acme_invoice("A-1", 3, [glove_line(11, :box, 21)]))
  expect outcome(ledger, 1) == [
    "114.00",
    "rejected 5 10.50",
    "undelivered 40 84.00",
    "beyond_order 10 21.00",
    "over_cash 0 1.50",
  ]

  ledger.receive(glove_delivery("DN-2", 9, 60))
  expect outcome(ledger, 1) == ["204.00", "beyond_order 10 21.00", "over_cash 0 6.00"]
}

test "a price that fails the percentage test is paid at the order's price" {
  var ledger = with_delivery(60, 0)
  ledger.post(1, acme_invoice("A-1", 3, [glove_line(10, :piece, 2.11)]))
  expect outcome(ledger, 1) == ["20.00", "over_percent 0 1.10"]
}

test "two lines don't both blame the same rejected pieces" {
  var ledger = with_delivery(60, 15)
  ledger.post(1, acme_invoice("A-1", 3, [glove_line(5, :box, 20)]))
  ledger.post(2, acme_invoice("A-2", 4, [glove_line(6, :box, 20)]))
  expect outcome(ledger, 1) == ["90.00", "rejected 5 10.00"]
  expect outcome(ledger, 2)
    == ["0.00", "rejected 10 20.00", "undelivered 40 80.00", "beyond_order 10 20.00"]
}

test "a line with no place on an order is held whole" {
  var ledger = with_delivery(60, 0)
  good = glove_line(1, :box, 20)
  ledger.post(1, acme_invoice("A-1", 3, [
    Line { ..good, order: "PO-9" },
    Line { ..good, item: "X" },
    good,
  ]))
  ledger.post(2, Invoice { ..acme_invoice("B-1", 3, [good]), supplier: "Apex" })
  ledger.post(3, acme_invoice("a1", 3, [good]))
  expect outcome(ledger, 1) == ["20.00", "no_order 0 20.00", "no_item 0 20.00"]
  expect outcome(ledger, 2) == ["0.00", "other_supplier 0 20.00"]
  expect outcome(ledger, 3) == ["0.00", "duplicate 0 20.00"]
}
