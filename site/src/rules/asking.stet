// Which questions a change raises for the clerk.
part of changes

fn refuse_without_yes(yeses: Yeses, question: Question?) {
  if question is some(it) and not yeses.cover(it) { fail Refusal.unanswered(it) }
}

// A new or renumbered note is asked about if others on its order have its digits.
fn question_of_digits(journal: Journal, change: Change) -> Question? {
  match change {
    :enter(:delivery(it)) => :same_digits(it.note, journal.notes_like(journal.next_id, it))
    :correct(id, :delivery(it)) => {
      was = journal.delivery(id)
      is_same_number = was?.note == it.note and was?.order == it.order
      if is_same_number { none } else { :same_digits(it.note, journal.notes_like(id, it)) }
    }
    else => none
  }
}

// A change is asked about if it may be taking the same pieces off twice.
fn question_of_counts(journal: Journal, change: Change, after: Books) -> Question? {
  counts = match change {
    :enter(:credit(note)) => rejects_of_returned(after.ledger, note, none)
    :correct(id, :credit(note)) => rejects_of_returned(after.ledger, note, journal.credit_note(id))
    :correct(id, :delivery(it)) => returns_of_rejected(after.ledger, it, journal.delivery(id))
    else => return none
  }

  :counted_already(counts)
}

// A delivery note's rejects and a credit note's returns both come off the good pieces, and only the
// clerk knows whether they're the same pieces. These are the rejects of each item of which a line
// now returns more. `ledger` has the paper in it already, and `was` is what that corrects.
fn rejects_of_returned(ledger: Ledger, note: CreditNote, was: CreditNote?) -> List<Counted> {
  invoice = ledger.invoices[note.invoice].invoice
  earlier = Map.of(was?.lines else [], line => (line.position, line))
  var found = Set<Counted>()
  for line in note.lines {
    billed = invoice.lines[line.position]
    :at(place) = placement(ledger.accounts, invoice.supplier, billed) else continue
    account = ledger.accounts[billed.order]
    box_size = account.order.items[place].box_size
    if returned(line, box_size) <= returned(earlier.get(line.position), box_size) { continue }
    pieces = account.stocks[place].rejected()
    if pieces > 0 {
      found.add(Counted { order: billed.order, item: billed.item, pieces })
    }
  }

  found.keys()
}

fn returned(line: read CreditLine?, box_size: BoxSize) -> Int {
  if line is some(it) and it.is_return() { it.pieces(box_size) } else { 0 }
}

// The returned pieces of each item that the delivery now has more of rejected.
fn returns_of_rejected(ledger: Ledger, delivery: Delivery, was: Delivery?) -> List<Counted> {
  account = ledger.accounts[delivery.order]
  var found = List<Counted>()
  for place, item in account.order.items {
    pieces = account.stocks[place].returned()
    if pieces > 0 and rejected(delivery, item.code) > rejected(was, item.code) {
      found.push(Counted { order: delivery.order, item: item.code, pieces, is_returned: true })
    }
  }

  found
}

fn rejected(delivery: read Delivery?, item: Str) -> Int {
  delivery?.receipts.sum(it => if it.item == item { it.rejected } else { 0 }) else 0
}
