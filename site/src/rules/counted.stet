// A delivery note's rejects and a credit note's returns both come off the good pieces, and only the
// clerk knows whether they're the same pieces. These find what to ask about. `ledger` has the paper
// in it already, and `was` is what that corrects.
import ./documents { BoxSize, CreditLine, CreditNote, Delivery }
import ./ledger { Ledger, placement }
import ./question { Counted }

// The rejects of each item of which a line now returns more.
pub fn rejects_of_returned(ledger: Ledger, note: CreditNote, was: CreditNote?) -> List<Counted> {
  invoice = ledger.invoices[note.invoice].invoice
  earlier = Map.of(was?.lines else [], line => (line.position, line))
  var found = Set<Counted>()
  for line in note.lines {
    billed = invoice.lines[line.position]
    :at(place) = placement(ledger.accounts, invoice.supplier, billed) else continue
    account = ledger.accounts[billed.order]
    box_size = account.order.items[place].box_size
    if returned(line, box_size) <= returned(earlier.get(line.position), box_size) { continue }
    pieces = account.stocks[place].rejected()
    if pieces > 0 {
      found.add(Counted { order: billed.order, item: billed.item, pieces })
    }
  }

  found.keys()
}

fn returned(line: read CreditLine?, box_size: BoxSize) -> Int {
  if line is some(it) and it.is_return() { it.pieces(box_size) } else { 0 }
}

// The returned pieces of each item that the delivery now has more of rejected.
pub fn returns_of_rejected(ledger: Ledger, delivery: Delivery, was: Delivery?) -> List<Counted> {
  account = ledger.accounts[delivery.order]
  var found = List<Counted>()
  for place, item in account.order.items {
    pieces = account.stocks[place].returned()
    if pieces > 0 and rejected(delivery, item.code) > rejected(was, item.code) {
      found.push(Counted { order: delivery.order, item: item.code, pieces, is_returned: true })
    }
  }

  found
}

fn rejected(delivery: read Delivery?, item: Str) -> Int {
  delivery?.receipts.sum(it => if it.item == item { it.rejected } else { 0 }) else 0
}
