import ./documents { Quantity, Unit }
import ./money { Price }

// Gloves are $30 for a box of 12, which is $2.50 a piece, and may be 2% dearer.
fn gloves(quantity: Quantity, unit: Unit, price: Price) -> Terms {
  Terms {
    line: Line { order: "PO-1", item: "G", quantity, unit, price },
    item: Item { code: "G", name: "Gloves", box_size: 12, quantity: 50, unit: :box, price: 30 },
    percent: 2,
  }
}

fn matched(terms: Terms, pieces: Pieces) -> Charge {
  var charge = Charge(Source { invoice: 1, position: 0 }, 0, terms)
  charge.add_pieces(pieces)
  charge
}

test "a price is tested in whichever unit it's billed" {
  expect gloves(1, :box, 30.60).is_price_tolerated()
  expect not gloves(1, :box, 30.6001).is_price_tolerated()
  expect gloves(1, :piece, 2.55).is_price_tolerated()
  expect not gloves(1, :piece, 2.5501).is_price_tolerated()
}

test "part of a box is payable by the piece" {
  charge = matched(gloves(2, :box, 30), 17)
  expect charge.payable == 42.50 and charge.unmatched() == 7
}

test "a lower price is paid as it's billed, and earns no credit" {
  charge = matched(gloves(10, :piece, 2), 10)
  expect charge.payable == 20 and charge.overcharge() == 0
}

test "a small overcharge passes as far as there's room" {
  var charge = matched(gloves(10, :box, 30.50), 120)
  expect charge.allow(3) == 3
  expect charge.payable == 303 and charge.over_cash() == 2
}

test "none of an overcharge passes if it fails the percentage test" {
  var charge = matched(gloves(10, :box, 31), 120)
  expect charge.allow(100) == 0 and charge.payable == 300
}

test "the largest line doesn't overflow" {
  terms = Terms {
    line: Line { order: "", item: "", quantity: 1_000_000, unit: :box, price: 1_000_000 },
    item: Item {
      code: "",
      name: "",
      box_size: 10_000,
      quantity: 1,
      unit: :piece,
      price: 1_000_000,
    },
    percent: 100,
  }

  expect matched(terms, 10_000_000_000).payable == 1_000_000_000_000

  credited = Terms { ..terms, credit: Credit { pieces: 1, amount: 0.01 } }
  expect matched(credited, 9_999_999_999).payable == 999_999_999_999.99
}

test "a price that's only just too high doesn't read as being at the limit" {
  expect gloves(1, :box, 30.6001).markup() == 2.01
}

test "a credited line's price is the amount that's left, over the pieces that are left" {
  line = gloves(10, :box, 33)
  expect Terms { ..line, credit: Credit { amount: 24 } }.is_price_tolerated()
  expect not Terms { ..line, credit: Credit { amount: 23.99 } }.is_price_tolerated()
  expect Terms { ..gloves(10, :box, 30), credit: Credit { pieces: 60, amount: 135 } }.markup() == 10
}

test "a credited line keeps the pieces and the tolerance that it still needs, and takes no more" {
  var charge = matched(gloves(10, :box, 30.50), 120)
  expect charge.allow(3) == 3
  expect charge.take_credit(Credit { pieces: 12, amount: 30 }) == 12
  expect charge.payable == 273 and charge.over_cash() == 2
  expect charge.take_credit(Credit { pieces: 12, amount: 34 }) == 0
  expect charge.payable == 271 and charge.over_cash() == 0
}

test "nothing is payable on an amount that's left with no pieces" {
  var charge = matched(gloves(10, :box, 30), 120)
  expect charge.take_credit(Credit { pieces: 120, amount: 290 }) == 120
  expect charge.allow(100) == 0 and charge.payable == 0
}
