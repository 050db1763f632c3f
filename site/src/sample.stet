// The books that a first visit opens with. Their dates count back from today.
import time { Date }
import ./rules/changes { Change, apply }
import ./rules/documents {
  BoxSize, CreditLine, CreditNote, Delivery, Invoice, Item, Line, Order, Pieces, Quantity, Receipt,
  Tolerance, Unit,
}
import ./rules/draft { Draft }
import ./rules/journal { Journal }
import ./rules/money { Price }

const harbor = "Harbor Packaging"
const keystone = "Keystone Fasteners"
const brightwell = "Brightwell Safety"

pub fn journal(today: Date) -> Journal {
  var sample = Journal { ..Journal.empty(), orders: orders(), is_sample: true }
  for change in history(today) {
    apply(edit sample, change) catch _ { panic("the sample books are in order") }
  }

  sample
}

// The invoice that's waiting in the grid. Each of its lines has a different outcome.
pub fn short_delivery(today: Date) -> Draft {
  lines: List<Line> = [
    line("PO-1041", "CTN-40", 36, :box, 31.25),
    line("PO-1041", "LBL-A6", 15_000, :piece, 0.048),
    line("PO-1041", "WRAP-50", 12, :box, 74.40),
    line("PO-1041", "TAPE-48", 5, :box, 64.80),
  ]
  Draft.of(Invoice { supplier: harbor, number: "HP-20934", date: ago(today, 1), lines }, none)
}

// This is the third to be a little over the order's price, and the cash tolerance runs out.
pub fn creeping_price(today: Date) -> Draft {
  lines: List<Line> = [line("PO-1042", "BOLT-M8", 14, :box, 42.70)]
  Draft.of(Invoice { supplier: keystone, number: "KF-7790", date: ago(today, 1), lines }, none)
}

// This has been paid already, under a number whose last two digits are the other way round.
pub fn sent_twice(today: Date) -> Draft {
  lines = packing_lines()
  Draft.of(Invoice { supplier: harbor, number: "HP-20817", date: ago(today, 1), lines }, none)
}

// Whether this is one of those three, on whichever day it was loaded.
pub fn is_example(draft: Draft) -> Bool {
  date = draft.date else return false
  [short_delivery(date), creeping_price(date), sent_twice(date)].any(
    it => Draft { ..it, date } == draft
  )
}

fn orders() -> List<Order> {
  [
    Order {
      number: "PO-1041",
      supplier: harbor,
      tolerance: Tolerance { percent: 2, cash: 25 },
      items: [
        item("CTN-40", "Shipping carton, 40 cm", 25, 80, :box, 31.25),
        item("LBL-A6", "Shipping label, A6", 500, 40, :box, 23.75),
        item("WRAP-50", "Stretch wrap, 50 cm", 6, 120, :piece, 12.40),
        item("TAPE-48", "Packing tape, 48 mm", 36, 20, :box, 64.80),
      ],
    },
    Order {
      number: "PO-1042",
      supplier: keystone,
      tolerance: Tolerance { percent: 2, cash: 20 },
      items: [
        item("BOLT-M8", "Hex bolt, M8 × 40", 100, 60, :box, 42),
        item("NUT-M8", "Lock nut, M8", 200, 30, :box, 11),
      ],
    },
    Order {
      number: "PO-1043",
      supplier: brightwell,
      tolerance: Tolerance { percent: 3, cash: 15 },
      items: [
        item("GLV-NIT", "Nitrile work gloves", 12, 40, :box, 30),
        item("GOG-CLR", "Clear goggles", 10, 150, :piece, 6.40),
      ],
    },
    Order {
      number: "PO-1044",
      supplier: harbor,
      tolerance: Tolerance { percent: 1, cash: 10 },
      items: [item("STRAP-12", "Pallet strap, 12 mm", 4, 15, :box, 88)],
    },
  ]
}

// Entries are numbered from 1 as they're entered, and a payment names invoices by those numbers.
fn history(today: Date) -> List<Change> {
  [
    delivery("KD-310", "PO-1042", ago(today, 30), [got("BOLT-M8", 2500), got("NUT-M8", 6000)]),
    invoice(keystone, "KF-7702", ago(today, 28), [line("PO-1042", "BOLT-M8", 10, :box, 42.70)]),
    delivery("DN-5512", "PO-1041", ago(today, 24), [
      got("CTN-40", 750), got("LBL-A6", 10_000), got("TAPE-48", 360),
    ]),
    invoice(harbor, "HP-20871", ago(today, 22), packing_lines()),
    :pay([2, 4], ago(today, 15)),
    delivery("DN-5547", "PO-1041", ago(today, 13), [
      got("CTN-40", 500),
      got("LBL-A6", 5000),
      got("WRAP-50", 72, rejected: 12),
    ]),
    delivery("BW-881", "PO-1043", ago(today, 12), [
      got("GLV-NIT", 300, rejected: 24),
      got("GOG-CLR", 150),
    ]),
    invoice(keystone, "KF-7745", ago(today, 11), [
      line("PO-1042", "BOLT-M8", 12, :box, 42.70),
      line("PO-1042", "NUT-M8", 6000, :piece, 0.055),
    ]),
    invoice(brightwell, "00418", ago(today, 10), safety_lines()),
    delivery("KD-342", "PO-1042", ago(today, 6), [got("BOLT-M8", 2000)]),
    delivery("DN-5580", "PO-1041", ago(today, 4), [got("CTN-40", 250)]),
    invoice(brightwell, "418-R", ago(today, 2), safety_lines()),
    :enter(:credit(cheaper_cartons(today))),
  ]
}

// It takes $0.75 a box off cartons that have been paid for, so Harbor owes that back.
fn cheaper_cartons(today: Date) -> CreditNote {
  lines: List<CreditLine> = [CreditLine { position: 0, amount: 18 }]
  CreditNote { invoice: 4, number: "HC-310", date: ago(today, 2), lines }
}

fn packing_lines() -> List<Line> {
  [line("PO-1041", "CTN-40", 24, :box, 31.25), line("PO-1041", "TAPE-48", 10, :box, 64.80)]
}

fn safety_lines() -> List<Line> {
  [line("PO-1043", "GLV-NIT", 40, :box, 30), line("PO-1043", "GOG-CLR", 150, :piece, 6.95)]
}

fn ago(today: Date, days: Int) -> Date { today.plus_days(-days) else today }

fn item(
  code: Str,
  name: Str,
  box_size: BoxSize,
  quantity: Quantity,
  unit: Unit,
  price: Price,
) -> Item {
  Item { code, name, box_size, quantity, unit, price }
}

fn got(code: Str, received: Pieces, rejected: Pieces = 0) -> Receipt {
  require rejected <= received

  Receipt { item: code, received, rejected }
}

fn line(order: Str, code: Str, quantity: Quantity, unit: Unit, price: Price) -> Line {
  Line { order, item: code, quantity, unit, price }
}

fn delivery(note: Str, order: Str, date: Date, receipts: List<Receipt>) -> Change {
  :enter(:delivery(Delivery { note, order, date, receipts }))
}

fn invoice(supplier: Str, number: Str, date: Date, lines: List<Line>) -> Change {
  :enter(:invoice(Invoice { supplier, number, date, lines }))
}
