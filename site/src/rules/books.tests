// Generated histories of one order, checked against a model that follows each piece by itself.
import ./changes { Change, apply }
import ./documents { Delivery, Invoice, Item, Line, Order, Receipt, Tolerance, Unit }
import ./helpers { march }
import ./journal { Event }
import ./money { Price, TenThousandths }

type Few = Int where 0 <= it <= 9
type Which = Int where 0 <= it <= 1

data Arrival { item: Which, day: Few, good: Few, bad: Few }
data Bill { item: Which, count: Few, is_boxed: Bool, markup: Few }
type Paper = arrival(Arrival) | bill(Bill)
type Step = enter(Paper) | correct(Few, Paper) | remove(Few) | pay

// Each item is 24 pieces, in boxes of 3 at $10, so a piece doesn't cost a whole number of cents.
const ordered = 24
const cash_cents = 100

fn with_order() -> Journal {
  items: List<Item> = [0, 1].map(i => {
    Item { code: "{i}", name: "", box_size: 3, quantity: 8, unit: :box, price: 10 }
  })

  tolerance = Tolerance { percent: 4, cash: 1 }
  Journal {
    ..Journal.empty(),
    orders: [Order { number: "PO", supplier: "Acme", tolerance, items }],
  }
}

// The markup runs from 2% under the order's price to 7% over it.
fn Bill.line(self) -> Line {
  units = (98 + @markup) * 1000 / (if @is_boxed { 1 } else { 3 })
  price: Price = TenThousandths.units(units)
  unit = if @is_boxed { Unit.box } else { :piece }
  Line { order: "PO", item: "{@item}", quantity: @count + 1, unit, price }
}

// Invoices are dated far apart and numbered unalike, so that none is taken for a duplicate.
fn Paper.event(self, turn: Int) -> Event {
  match self {
    :arrival(it) => {
      receipt = Receipt { item: "{it.item}", received: it.good + it.bad, rejected: it.bad }
      :delivery(Delivery {
        note: "{turn}",
        order: "PO",
        date: march(it.day + 1),
        receipts: [receipt],
      })
    }
    :bill(it) => {
      date = march(1).plus_days(turn * 10) else panic("that's a date")
      :invoice(Invoice { supplier: "Acme", number: "X".repeat(turn + 1), date, lines: [it.line()] })
    }
  }
}

data Piece { item: Int, day: Int, note: Text, is_taken: Bool = false }
data Claimant { bill: Bill, wanted: Int, notes: List<Text> = [] }

fn hand_out(edit pieces: List<Piece>, edit claimants: List<Claimant>) {
  pieces.sort_by(piece => piece.day)
  for edit claimant in claimants {
    item = claimant.bill.item
    for at in 0..pieces.size {
      taken = pieces.count(piece => piece.item == item and piece.is_taken)
      if claimant.notes.size == claimant.wanted or taken == ordered { break }
      if pieces[at].item != item or pieces[at].is_taken { continue }
      pieces[at].is_taken = true
      claimant.notes.push(pieces[at].note)
    }
  }
}

fn notes_drawn_by(books: Books, id: Int) -> List<Text> {
  books.ledger.accounts["PO"].stocks.flat_map(stock => stock.lots).flat_map(lot => {
    List.filled(
      lot.draws.sum(draw => if draw.source.invoice == id { draw.pieces } else { 0 }),
      lot.note,
    )
  })
}

test "each line gets the pieces that the model gives it" (papers: List<Paper>) {
  var journal = with_order(), pieces = List<Piece>(), claimants = List<Claimant>()
  for turn, paper in papers {
    journal.events[turn] = paper.event(turn)
    match paper {
      :arrival(it) =>
        pieces += List.filled(it.good, Piece { item: it.item, day: it.day, note: "{turn}" })
      :bill(bill) => claimants.push(Claimant {
        bill,
        wanted: (bill.count + 1) * (if bill.is_boxed { 3 } else { 1 }),
      })
    }

    hand_out(edit pieces, edit claimants)
  }

  journal.next_id = papers.size
  books = Books.of(journal)
  expect books.standings.keys().map(id => notes_drawn_by(books, id).sorted())
    == claimants.map(claimant => claimant.notes.sorted())
  expect books.standings.values().map(it => Int(it.verdict.lines[0].charge?.matched else 0))
    == claimants.map(claimant => Int(claimant.notes.size))
}

// The good pieces in the journal, up to the number ordered.
fn kept(journal: Journal) -> Int {
  receipts =
    journal.events.keys().filter_map(id => journal.delivery(id)).flat_map(it => it.receipts)
  ["0", "1"].sum(code => {
    min(ordered, receipts.sum(it => if it.item == code { it.received - it.rejected } else { 0 }))
  })
}

test "no run of entries, corrections and payments pays too much" (steps: List<Step>) {
  var journal = with_order()
  for turn, step in steps {
    change: Change = match step {
      :enter(paper) => :enter(paper.event(turn))
      :correct(id, paper) => :correct(id, paper.event(turn))
      :remove(id) => :remove(id)
      :pay => :pay(journal.events.keys(), march(1))
    }

    // A new paper or a payment is never refused, though a correction may be.
    apply(edit journal, change) catch _ { expect step is :correct(_, _) | :remove(_) }

    books = Books.of(journal)
    paid = journal.payments.sum(payment => payment.amount)
    cents = (paid + books.due()).units
    expect cents * 3 <= kept(journal) * 1000 + cash_cents * 3
    expect cents * 3 <= kept(journal) * 1040

    invoices = journal.events.keys().filter_map(id => journal.invoice(id))
    expect paid + books.due() + books.held() == invoices.sum(invoice => invoice.total())
  }
}
