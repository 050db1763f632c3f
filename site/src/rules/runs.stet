// The payments that were recorded together, and the file that lists them for the bank or the
// ledger.
import csv
import time { Date }
import ./books { Books, Standing }
import ./documents { name_key }
import ./journal { Payment, paid_on, sent_to }
import ./money { Money }

pub data Run { key id: Int, date: Date, payments: List<Payment> }

// Pays whatever is due on each of these invoices, and deducts what their suppliers owe back.
pub fn Run.new(books: Books, invoices: [Int], id: Int, date: Date) -> Run {
  claim every payment in result.payments { payment.run == id }
  claim every invoice, standing in books.standings {
    standing.excess() > 0 or paid_on(result.payments, invoice) == to_pay(standing, invoices)
  }

  claim deducts_rightly(result.payments, books)

  var run = Run { id, date, payments: [] }
  var sent = Map<Text, Money>()
  for invoice, standing in books.standings {
    invariant run.id == id and every payment in run.payments { payment.run == id }
    invariant is_tally_of(sent, run.payments)
    invariant every other, it in books.standings {
      paid_on(run.payments, other) == if _rest.has(other) { 0 } else { to_pay(it, invoices) }
    }

    amount = standing.due()
    if amount == 0 or not invoices.has(invoice) { continue }
    run.payments.push(run.payment(standing, amount))
    sent.get_or_insert(supplier_key(standing), 0) += amount
  }

  run.deduct(books, sent)
  run
}

// `sent` has the run's total for each supplier.
fn Run.deduct(edit self, books: Books, take sent: Map<Text, Money>) {
  proved require is_tally_of(sent, @payments) and every payment in @payments { payment.run == @id }
  proved require every id, standing in books.standings {
    paid_on(@payments, id) >= 0 and (standing.excess() == 0 or paid_on(@payments, id) == 0)
  }

  claim every payment in @payments { payment.run == old @id }
  claim every id, standing in books.standings {
    standing.excess() > 0 or paid_on(@payments, id) == paid_on(old @payments, id)
  }

  claim deducts_rightly(@payments, books)

  owing = owing_invoices(books)
  for at, id in owing {
    invariant @id == old @id and every payment in @payments { payment.run == @id }
    invariant is_tally_of(sent, @payments)
    invariant every other, it in books.standings {
      if it.excess() > 0 and (at == owing.size or other < owing[at]) {
        is_deducted_in_turn(@payments, books, other)
      } else {
        paid_on(@payments, other) == paid_on(old @payments, other)
      }
    }

    standing = books.standings[id]
    supplier = supplier_key(standing)
    amount = min(standing.owed_back(), sent.get(supplier) else 0)
    if amount == 0 { continue }
    last = @payments.find_last_where(it => name_key(it.supplier) == supplier)
      else panic("a supplier that's sent something has a payment")
    @payments.insert(last + 1, @payment(standing, -amount))
    sent[supplier] -= amount
  }
}

// Ids are in the order of first posting, which a correction doesn't change.
fn owing_invoices(books: Books) -> List<Int> {
  claim every id: Int {
    result.has(id) == ((books.standings.get(id)?.excess() else 0) > 0)
  }

  claim every later in 0..result.size {
    every earlier in 0..later { result[earlier] < result[later] }
  }

  books.standings.keys().filter(id => books.standings[id].owed_back() > 0).sorted()
}

fn supplier_key(standing: Standing) -> Text { name_key(standing.verdict.invoice.supplier) }

spec fn to_pay(standing: Standing, invoices: [Int]) -> Int {
  if not invoices.has(standing.verdict.id) { return 0 }
  max(0, standing.verdict.payable_cents() - standing.paid.units)
}

spec fn is_tally_of(sent: Map<Text, Money>, payments: [Payment]) -> Bool {
  every supplier: Text {
    0 <= sent_to(payments, supplier) == (sent.get(supplier) else 0).units
  }
}

// No supplier's deductions come to more than its total in the run.
pub spec fn deducts_rightly(payments: [Payment], books: Books) -> Bool {
  (every supplier: Text { sent_to(payments, supplier) >= 0 })
    and every id, standing in books.standings {
      standing.excess() == 0 or is_deducted_in_turn(payments, books, id)
    }
}

// No more is deducted than is owed back. If that's left short, the supplier is sent nothing, and
// nothing is deducted from a later invoice of theirs.
spec fn is_deducted_in_turn(payments: [Payment], books: Books, id: Int) -> Bool {
  standing = books.standings.get(id) else return false
  (deducted, supplier) = (-paid_on(payments, id), supplier_key(standing))
  0 <= deducted <= standing.excess()
    and if deducted < standing.excess() {
      sent_to(payments, supplier) == 0 and every later, it in books.standings {
        later <= id or supplier_key(it) != supplier or paid_on(payments, later) >= 0
      }
    }
}

fn Run.payment(self, standing: Standing, amount: Money) -> Payment {
  invoice = standing.verdict.invoice
  (supplier, number) = (invoice.supplier, invoice.number)
  Payment { run: @id, date: @date, invoice: standing.verdict.id, supplier, number, amount }
}

// The newest comes first.
pub fn runs_of(payments: [Payment]) -> List<Run> {
  var runs = Map<Int, Run>()
  for payment in payments {
    runs.get_or_insert(payment.run, Run {
      id: payment.run,
      date: payment.date,
      payments: [],
    }).payments.push(payment)
  }

  runs.values().reversed()
}

pub fn Run.amount(self) -> Money { @payments.sum(payment => payment.amount) }

pub fn Run.deducted(self) -> Money { @payments.sum(payment => max(0, -payment.amount)) }

pub fn Run.csv(self) -> Text {
  var out = csv.Writer.for_people(',')
  out.write_row(["Date", "Supplier", "Invoice", "Amount"])
  for payment in @payments {
    out.write_row(["{payment.date}", payment.supplier, payment.number, "{payment.amount}"])
  }

  out.take_text()
}

// What one supplier owes back, however its invoices spell its name.
pub data Debt { supplier: Text, amount: Money = 0 }

pub fn debts_of(books: Books) -> List<Debt> {
  var debts = Map<Text, Debt>()
  for _, standing in books.standings {
    if standing.owed_back() == 0 { continue }
    supplier = standing.verdict.invoice.supplier
    debts.get_or_insert(supplier_key(standing), Debt { supplier }).amount += standing.owed_back()
  }

  debts.values()
}
