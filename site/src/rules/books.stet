// The journal played through a ledger, with the payments set against what that makes payable.
import ./credit { pieces_returned }
import ./documents { Order, is_same_name }
import ./journal { Event, Journal, Payment, paid_on }
import ./ledger { Ledger }
import ./money { Money }
import ./refusal { Refusal }
import ./releases { Rulings }
import ./verdict { Verdict, judge }

pub type Standing { pub readonly verdict: Verdict, pub readonly paid: Money }
  // No more has been paid on an invoice than is payable, unless it has been credited.
  claim @paid.units <= @verdict.payable_cents() or @verdict.credited_cents() > 0
  // No more has been deducted than was paid.
  claim @paid >= 0

// What can be paid now.
pub fn Standing.due(self) -> Money {
  claim result.units == max(0, @verdict.payable_cents() - @paid.units)

  max(0, @verdict.payable() - @paid)
}

// What has been paid beyond what's payable, which the supplier owes back.
pub fn Standing.owed_back(self) -> Money {
  claim result.units == @excess()

  max(0, @paid - @verdict.payable())
}

pub spec fn Standing.excess(self) -> Int { max(0, @paid.units - @verdict.payable_cents()) }

// `standings` has every invoice, by its id.
pub type Books { pub readonly ledger: Ledger, pub readonly standings: Map<Int, Standing> }
  claim every id, _ in @ledger.invoices { @standings.has(id) }
  claim has_placed_returns(@ledger)
  claim every id, standing in @standings {
    standing.verdict.id == id
      and standing.verdict.is_drawn_from(@ledger)
      and standing.verdict.skips_no_line(@ledger)
      and standing.verdict.is_credited_by(@ledger.credits(id))
      and @ledger.invoices.get(id)?.invoice == standing.verdict.invoice
      and @ledger.invoices[id].suspicion == standing.verdict.suspicion
  }

// Every returned piece has come out of a delivery.
spec fn has_placed_returns(ledger: Ledger) -> Bool {
  every _, account in ledger.accounts {
    every stock in account.stocks { stock.unplaced == 0 }
  }
}

// The books have just the journal's orders, good pieces, invoices, credits and payments.
pub spec fn Books.agree_with(self, journal: Journal) -> Bool {
  has_orders(@ledger, journal.orders)
    and (every order: Text, item: Text {
      @ledger.good_pieces(order, item)
        == journal.accepted_pieces(order, item)
          - journal.returned_pieces(order, @ledger.item(order, item))
    })
    and (every id: Int { @standings.get(id)?.verdict.invoice == journal.invoice(id) })
    and (every id: Int { @ledger.credits(id) == journal.credits(id) })
    and (every id, standing in @standings { standing.paid.units == paid_on(journal.payments, id) })
    and every payment in journal.payments {
      @standings.get(payment.invoice)?.verdict.invoice.supplier == payment.supplier
    }
}

// Fails if the journal contradicts itself, as when a paid invoice has lost its delivery.
pub fn Books.of(journal: Journal) -> Books {
  claim if succeeds { result.agree_with(journal) }
  claim if succeeds { not journal.events.has(journal.next_id) }
  claim if succeeds {
    every payment in journal.payments { payment.run < journal.next_id }
  }

  claim if succeeds {
    every id: Int, other: Int { id == other or not journal.is_same_note(id, other) }
  }

  // Or else a new run could share an old one's number, and they'd be taken back together.
  if journal.payments.any(payment => payment.run >= journal.next_id) { fail Refusal.damaged }

  // Or else a new invoice would be taken for an older one.
  if journal.first_held_by_parts() > journal.next_id { fail Refusal.damaged }

  ledger = replay(journal)
  check_returns(ledger)
  paid = paid_by_invoice(ledger, journal.payments)
  var standings = Map<Int, Standing>()
  for id, posted in ledger.invoices {
    standings[id] = standing(judge(ledger, id, posted), paid.get(id) else 0)
  }

  Books { ledger, standings }
}

pub fn Books.due(self) -> Money { @standings.values().sum(standing => standing.due()) }

pub fn Books.credited(self) -> Money {
  @standings.values().sum(standing => standing.verdict.credited())
}

pub fn Books.owed_back(self) -> Money { @standings.values().sum(standing => standing.owed_back()) }

pub fn Books.held(self) -> Money { @standings.values().sum(standing => standing.verdict.held()) }

// The ledger has an account for each of these orders, and for no other.
spec fn has_orders(ledger: Ledger, orders: [Order]) -> Bool {
  (every order in orders { ledger.order(order.number) == order }) and every number: Text {
    if ledger.order(number) is some(order) { orders.has(order) }
  }
}

// Orders come first, so an invoice that arrived before its order finds it once that's entered.
fn replay(journal: Journal) -> Ledger {
  claim if succeeds {
    has_orders(result, journal.orders) and not journal.events.has(journal.next_id)
  }

  claim if succeeds {
    every order: Text, item: Text {
      result.good_pieces(order, item)
        == journal.accepted_pieces(order, item)
          - journal.returned_pieces(order, result.item(order, item))
    }
  }

  claim if succeeds {
    every id: Int { result.invoices.get(id)?.invoice == journal.invoice(id) }
  }

  claim if succeeds {
    every id: Int { result.credits(id) == journal.credits(id) }
  }

  claim if succeeds {
    every id: Int, other: Int { id == other or not journal.is_same_note(id, other) }
  }

  var ledger = Ledger(first_held_by_parts: journal.first_held_by_parts())
  for at, order in journal.orders {
    invariant has_orders(ledger, journal.orders[..at]) and ledger.invoices.is_empty()
    invariant every number: Text, item: Text { ledger.good_pieces(number, item) == 0 }

    ledger.open(order)
  }

  rulings = Rulings.of(journal)
  spec opened = ledger
  for id, event in journal.events {
    invariant has_orders(ledger, journal.orders)
    invariant every number: Text { ledger.order(number) == opened.order(number) }
    invariant every order: Text, item: Text {
      ledger.good_pieces(order, item)
          + _rest.entry_list().sum(entry => entry.value.accepted_pieces(order, item))
          - _rest.entry_list()
            .sum(entry => entry.value.returned_pieces(journal, order, opened.item(order, item)))
        == journal.accepted_pieces(order, item)
          - journal.returned_pieces(order, opened.item(order, item))
    }

    invariant every other: Int {
      ledger.invoices.get(other)?.invoice
        == if _rest.has(other) { none } else { journal.invoice(other) }
    }

    invariant every other: Int {
      ledger.credits(other) + _rest.entry_list().flat_map(entry => entry.value.credits(other))
        == journal.credits(other)
    }

    invariant every other: Int {
      if not _rest.has(other) and journal.delivery(other) is some(it) {
        it.receipts.is_empty() or ledger.has_note(it.order, it.note)
      }
    }

    invariant every a: Int, b: Int {
      a == b or _rest.has(a) or _rest.has(b) or not journal.is_same_note(a, b)
    }

    if id >= journal.next_id { fail Refusal.damaged }
    play(edit ledger, id, event, rulings)
  }

  ledger
}

fn play(edit ledger: Ledger, id: Int, event: Event, rulings: Rulings) {
  proved require not ledger.invoices.has(id)
  claim every number: Text { ledger.order(number) == old ledger.order(number) }
  claim if succeeds {
    every order: Text, item: Text {
      ledger.good_pieces(order, item)
        == old ledger.good_pieces(order, item)
          + event.accepted_pieces(order, item)
          - if event is :credit(note) {
            pieces_returned(
              note,
              ledger.invoices.get(note.invoice)?.invoice,
              order,
              ledger.item(order, item),
            )
          } else {
            0
          }
    }
  }

  claim if succeeds and event is :credit(note) { ledger.invoices.has(note.invoice) }

  claim every other: Int {
    ledger.invoices.get(other)?.invoice
      == if other == id and event is :invoice(invoice) {
        invoice
      } else {
        (old ledger.invoices).get(other)?.invoice
      }
  }

  claim if succeeds {
    every other: Int {
      ledger.credits(other) == old ledger.credits(other) + event.credits(other)
    }
  }

  claim every order: Text, note: Text {
    if old ledger.has_note(order, note) { ledger.has_note(order, note) }
  }

  claim if succeeds and event is :delivery(it) {
    (it.receipts.is_empty() or ledger.has_note(it.order, it.note)) and every note: Text {
      if old ledger.has_note(it.order, note) { not is_same_name(note, it.note) }
    }
  }

  match event {
    :delivery(delivery) => ledger.receive(delivery)
    :invoice(invoice) => ledger.post(id, invoice, awaits_turn: rulings.has_later_turn(id))
    :release(release) => if rulings.dismissed_by(id, release) is some(dismissed) {
      ledger.release(release.invoice, dismissed)
    }
    :credit(note) => ledger.credit(note)
  }
}

fn check_returns(ledger: Ledger) {
  claim succeeds == has_placed_returns(ledger)

  for number, account in ledger.accounts {
    for place, stock in account.stocks {
      if stock.unplaced == 0 { continue }

      // Every piece that was accepted has been returned, and these are still wanted.
      (item, accepted) = (account.order.items[place], stock.returned())
      fail Refusal.too_many_returned(item.code, number, accepted + stock.unplaced, accepted)
    }
  }
}

fn paid_by_invoice(ledger: Ledger, payments: [Payment]) -> Map<Int, Money> {
  claim if succeeds {
    every id: Int { (result.get(id) else 0).units == paid_on(payments, id) }
  }

  claim if succeeds {
    every payment in payments {
      ledger.invoices.get(payment.invoice)?.invoice.supplier == payment.supplier
    }
  }

  var paid = Map<Int, Money>()
  for payment in payments {
    if ledger.invoices.get(payment.invoice)?.invoice.supplier != payment.supplier {
      fail Refusal.paid_invoice_changed(payment.number)
    }

    paid.get_or_insert(payment.invoice, 0) += payment.amount
  }

  paid
}

fn standing(take verdict: Verdict, paid: Money) -> Standing {
  claim if succeeds { result.verdict == verdict and result.paid == paid }

  if paid < 0 { fail Refusal.paid_below_zero(verdict.invoice.number, paid) }
  payable = verdict.payable()
  if paid > payable and verdict.credited() == 0 {
    fail Refusal.overpaid(verdict.invoice.number, paid, payable)
  }

  Standing { verdict, paid }
}
