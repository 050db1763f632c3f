// Papers and small books for the tests of the rules.
import time { Date }
import ./books { Books }
import ./changes { apply }
import ./documents {
  CreditAmount, CreditLine, CreditNote, Delivery, Invoice, Item, Line, Order, Pieces, Portion,
  Quantity, Receipt, Tolerance, Unit,
}
import ./duplicates { Suspicion }
import ./journal { Event, Journal }
import ./money { Money, Price }
import ./releases { Release }

pub fn march(day: Int) -> Date { Date.of(2026, 3, day) else panic("that's a day in March") }

// Acme's PO-1 is for 100 gloves, at $20 for a box of 10, and tolerates 5% and $4.
pub fn glove_order() -> Order {
  gloves = Item { code: "G", name: "Gloves", box_size: 10, quantity: 10, unit: :box, price: 20 }
  tolerance = Tolerance { percent: 5, cash: 4 }
  Order { number: "PO-1", supplier: "Acme", tolerance, items: [gloves] }
}

pub fn glove_delivery(note: Str, day: Int, received: Pieces, rejected: Pieces = 0) -> Delivery {
  receipts: List<Receipt> = [Receipt { item: "G", received, rejected }]
  Delivery { note, order: "PO-1", date: march(day), receipts }
}

pub fn glove_line(quantity: Quantity, unit: Unit, price: Price) -> Line {
  Line { order: "PO-1", item: "G", quantity, unit, price }
}

pub fn acme_invoice(number: Str, day: Int, lines: List<Line>) -> Invoice {
  Invoice { supplier: "Acme", number, date: march(day), lines }
}

// It's for the invoice's first line.
pub fn credit_note(
  number: Str,
  invoice: Int,
  amount: CreditAmount,
  portion: Portion? = none,
) -> CreditNote {
  CreditNote {
    invoice,
    number,
    date: march(9),
    lines: [CreditLine { position: 0, amount, portion }],
  }
}

pub fn boxes(number: Str, day: Int, quantity: Quantity) -> Event {
  :invoice(acme_invoice(number, day, [glove_line(quantity, :box, 20)]))
}

// Entry 1 delivers 50 gloves, and entry 2 bills 70.
pub fn part_delivered() -> Journal {
  var journal = Journal.empty()
  apply(edit journal, :add_order(glove_order()))
  apply(edit journal, :enter(:delivery(glove_delivery("DN-1", 2, 50))))
  apply(edit journal, :enter(boxes("A-1", 3, 7)))
  journal
}

pub fn part_paid() -> Journal {
  var journal = part_delivered()
  apply(edit journal, :pay([2], march(4)))
  journal
}

// Entry 1 delivers 100 gloves, entry 2 bills 30 at too high a price, and entry 3 is its copy.
pub fn with_copy() -> Journal {
  var journal = Journal.empty()
  apply(edit journal, :add_order(glove_order()))
  apply(edit journal, :enter(:delivery(glove_delivery("DN-1", 2, 100))))
  for number in ["A-1", "A-1 COPY"] {
    apply(edit journal, :enter(:invoice(acme_invoice(number, 3, [glove_line(3, :box, 22)]))))
  }

  journal
}

pub fn due_and_held(journal: Journal) -> (Money, Money) {
  books = Books.of(journal)
  (books.due(), books.held())
}

// The release that the page would save for this invoice.
pub fn release_of(journal: Journal, invoice: Int) -> Release {
  Release.of(Books.of(journal).ledger, invoice) else panic("it's held as a probable duplicate")
}

// A release as it was saved before releases had lists. The page no longer saves these, but older
// books still have them.
pub fn in_older_form(release: Release) -> Release {
  Release { invoice: release.invoice, dismissed: release.dismissed }
}

// Runs the rest of a test twice, once with today's release and once with an older one.
pub fn release_in_each_form(edit journal: Journal, invoice: Int, held_for: Suspicion) {
  release = release_of(journal, invoice)
  expect release.dismissed == held_for
  apply(edit journal, :enter(:release(each(release, in_older_form(release)))))
}
