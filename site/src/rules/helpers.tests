// Papers for the tests of the rules.
import time { Date }
import ./documents {
  CreditAmount, CreditLine, CreditNote, Delivery, Invoice, Item, Line, Order, Pieces, Portion,
  Quantity, Receipt, Tolerance, Unit,
}
import ./money { Price }

pub fn march(day: Int) -> Date { Date.of(2026, 3, day) else panic("that's a day in March") }

// Acme's PO-1 is for 100 gloves, at $20 for a box of 10, and tolerates 5% and $4.
pub fn glove_order() -> Order {
  gloves = Item { code: "G", name: "Gloves", box_size: 10, quantity: 10, unit: :box, price: 20 }
  tolerance = Tolerance { percent: 5, cash: 4 }
  Order { number: "PO-1", supplier: "Acme", tolerance, items: [gloves] }
}

pub fn glove_delivery(note: Str, day: Int, received: Pieces, rejected: Pieces = 0) -> Delivery {
  receipts: List<Receipt> = [Receipt { item: "G", received, rejected }]
  Delivery { note, order: "PO-1", date: march(day), receipts }
}

pub fn glove_line(quantity: Quantity, unit: Unit, price: Price) -> Line {
  Line { order: "PO-1", item: "G", quantity, unit, price }
}

pub fn acme_invoice(number: Str, day: Int, lines: List<Line>) -> Invoice {
  Invoice { supplier: "Acme", number, date: march(day), lines }
}

// It's for the invoice's first line.
pub fn credit_note(
  number: Str,
  invoice: Int,
  amount: CreditAmount,
  portion: Portion? = none,
) -> CreditNote {
  CreditNote {
    invoice,
    number,
    date: march(9),
    lines: [CreditLine { position: 0, amount, portion }],
  }
}
