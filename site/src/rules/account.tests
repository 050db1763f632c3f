import ./documents { Item, Portion, Quantity, Tolerance }
import ./money { Price }

const day = Date.of(2026, 3, 2) else panic("that's a date")

// The order has 1,000 bolts at $1 and 1,000 nuts at $0.125, and tolerates 2% and $5.
fn fasteners() -> Account {
  bolts = Item { code: "B", name: "Bolts", box_size: 10, quantity: 1000, unit: :piece, price: 1 }
  nuts = Item { ..bolts, code: "N", name: "Nuts", price: 0.125 }
  tolerance = Tolerance { percent: 2, cash: 5 }
  Account(Order { number: "PO-1", supplier: "Acme", tolerance, items: [bolts, nuts] })
}

fn Account.bill_pieces(edit self, place: Size, quantity: Quantity, price: Price) {
  line = Line { order: "PO-1", item: @order.items[place].code, quantity, unit: :piece, price }
  @bill(place, Source { invoice: @charges.size, position: 0 }, line)
}

fn Account.payables(self) -> List<Money> { @charges.map(charge => charge.payable) }

test "a delivery goes to the line that has waited longest" {
  var account = fasteners()
  account.bill_pieces(0, 60, 1)
  account.bill_pieces(1, 80, 0.125)
  account.bill_pieces(0, 60, 1)
  expect account.payables() == [0, 0, 0]
  account.receive(0, "DN-1", day, 100, 10)
  expect account.payables() == [60, 0, 30]
}

test "all of an order's items share its cash tolerance" {
  var account = fasteners()
  account.receive(0, "DN-1", day, 1000, 0)
  account.receive(1, "DN-1", day, 1000, 0)
  account.bill_pieces(0, 200, 1.02)
  account.bill_pieces(1, 1000, 0.127)
  expect account.payables() == [204, 126] and account.tolerance_used() == 5
}

test "an undercharge doesn't make room for an overcharge" {
  var account = fasteners()
  account.receive(0, "DN-1", day, 1000, 0)
  account.bill_pieces(0, 500, 0.5)
  account.bill_pieces(0, 500, 1.02)
  expect account.payables() == [250, 505]
}

test "splitting an overcharge gains nothing" {
  parts = each(1, 2, 5, 20, 100)
  var account = fasteners()
  account.receive(0, "DN-1", day, 1000, 0)
  for _ in 0..parts { account.bill_pieces(0, 1000 / parts, 1.02) }
  expect account.payables().sum() == 1005
}

test "billing a piece at a time gains nothing from rounding" {
  var account = fasteners()
  account.receive(1, "DN-1", day, 100, 0)
  for _ in 0..100 { account.bill_pieces(1, 1, 0.125) }  // Each is billed as $0.13.
  expect account.payables().sum() == 12
}

test "the pieces that a credit frees go to the line that has waited longest" {
  var account = fasteners()
  account.receive(0, "DN-1", day, 100, 0)
  for quantity in [100, 20, 20] { account.bill_pieces(0, quantity, 1) }
  portion = Portion { quantity: 3, unit: :box }
  account.credit(0, [CreditLine { position: 0, amount: 30, portion }])
  expect account.payables() == [70, 20, 10] and account.billed(0) == 110
}

// Its first line has all the tolerance, and its second is too dear to be waiting for any.
test "the tolerance that a note frees on one line goes to its other line before a later invoice" {
  var account = fasteners()
  account.receive(0, "DN-1", day, 1000, 0)
  account.bill_pieces(0, 250, 1.02)
  dear = Line { order: "PO-1", item: "B", quantity: 200, unit: :piece, price: 1.10 }
  account.bill(0, Source { invoice: 0, position: 1 }, dear)
  account.bill_pieces(0, 200, 1.02)
  expect account.payables() == [255, 200, 200]
  account.credit(0, [CreditLine { position: 0, amount: 5 }, CreditLine { position: 1, amount: 16 }])
  expect account.payables() == [250, 204, 201]
}

fn for_bolts(quantity: Pieces, amount: Money) -> List<CreditLine> {
  [CreditLine { position: 0, amount, portion: Portion { quantity, unit: :piece } }]
}

test "pieces that go back aren't given to a waiting line" {
  var account = fasteners()
  account.receive(0, "DN-1", day, 100, 0)
  for quantity in [100, 20] { account.bill_pieces(0, quantity, 1) }
  account.credit(0, for_bolts(30, 30), returned: [25, 0])
  expect account.payables() == [70, 5] and account.stocks[0].returned() == 25
}

test "a line that's last in turn gives up its pieces, and the tolerance that they had" {
  var account = fasteners()
  account.receive(0, "DN-1", day, 250, 0)
  account.receive(1, "DN-1", day, 1000, 0)
  for quantity in [50, 400] { account.bill_pieces(0, quantity, 1.02) }
  account.bill_pieces(1, 1000, 0.127)
  expect account.payables() == [51, 204, 125]
  account.credit(1, for_bolts(50, 51), returned: [50, 0])
  expect account.payables() == [51, 153, 126] and account.tolerance_used() == 5
}
