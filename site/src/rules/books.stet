// The journal played through a ledger, with the payments set against what that makes payable.
import ./journal { Journal, Payment }
import ./ledger { Ledger }
import ./money { Money }
import ./refusal { Refusal }
import ./verdict { Verdict, judge }

pub type Standing { pub readonly verdict: Verdict, pub readonly paid: Money }
  // No more has been paid on an invoice than is payable.
  claim @paid <= @verdict.payable()

// What can be paid now.
pub fn Standing.due(self) -> Money {
  claim result >= 0

  @verdict.payable() - @paid
}

// `standings` has every invoice, by its id.
pub type Books { pub readonly ledger: Ledger, pub readonly standings: Map<Int, Standing> }

// Fails if the journal contradicts itself, as when a paid invoice has lost its delivery.
pub fn Books.of(journal: Journal) -> Books {
  ledger = replay(journal)
  paid = paid_by_invoice(ledger, journal.payments)
  var standings = Map<Int, Standing>()
  for id, posted in ledger.invoices {
    standings[id] = standing(judge(ledger, id, posted), paid.get(id) else 0)
  }

  Books { ledger, standings }
}

pub fn Books.due(self) -> Money { @standings.values().sum(standing => standing.due()) }

pub fn Books.held(self) -> Money { @standings.values().sum(standing => standing.verdict.held()) }

// Orders come first, so an invoice that arrived before its order finds it once that's entered.
fn replay(journal: Journal) -> Ledger {
  var ledger = Ledger()
  for order in journal.orders { ledger.open(order) }
  for id, event in journal.events {
    if id >= journal.next_id { fail Refusal.damaged }
    match event {
      :delivery(delivery) => ledger.receive(delivery)
      :invoice(invoice) => ledger.post(id, invoice)
      :release(release) => ledger.release(release.invoice, release.dismissed)
    }
  }

  ledger
}

fn paid_by_invoice(ledger: Ledger, payments: [Payment]) -> Map<Int, Money> {
  var paid = Map<Int, Money>()
  for payment in payments {
    if ledger.invoices.get(payment.invoice)?.invoice.supplier != payment.supplier {
      fail Refusal.paid_invoice_changed(payment.number)
    }

    paid.get_or_insert(payment.invoice, 0) += payment.amount
  }

  paid
}

fn standing(take verdict: Verdict, paid: Money) -> Standing {
  payable = verdict.payable()
  if paid > payable { fail Refusal.overpaid(verdict.invoice.number, paid, payable) }
  Standing { verdict, paid }
}
