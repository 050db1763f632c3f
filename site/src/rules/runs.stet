// The payments that were recorded together, and the file that lists them for the bank or the
// ledger.
import csv
import time { Date }
import ./books { Books, Standing }
import ./documents { name_key }
import ./journal { Payment }
import ./money { Money }

pub data Run { key id: Int, date: Date, payments: List<Payment> }

// Pays whatever is due on each of these invoices, and deducts what their suppliers owe back.
pub fn Run.new(books: Books, invoices: [Int], id: Int, date: Date) -> Run {
  var run = Run { id, date, payments: [] }
  var sent = Map<Text, Money>()
  for invoice, standing in books.standings {
    amount = standing.due()
    if amount == 0 or not invoices.has(invoice) { continue }
    run.payments.push(run.payment(standing, amount))
    sent.get_or_insert(name_key(standing.verdict.invoice.supplier), 0) += amount
  }

  // Ids are in the order of first posting, which a correction doesn't change.
  owing = books.standings.keys().filter(it => books.standings[it].owed_back() > 0)
  for invoice in owing.sorted() {
    standing = books.standings[invoice]
    supplier = name_key(standing.verdict.invoice.supplier)
    amount = min(standing.owed_back(), sent.get(supplier) else 0)
    if amount == 0 { continue }
    last = run.payments.find_last_where(it => name_key(it.supplier) == supplier)
      else panic("a supplier that's sent something has a payment")
    run.payments.insert(last + 1, run.payment(standing, -amount))
    sent[supplier] -= amount
  }

  run
}

fn Run.payment(self, standing: Standing, amount: Money) -> Payment {
  invoice = standing.verdict.invoice
  (supplier, number) = (invoice.supplier, invoice.number)
  Payment { run: @id, date: @date, invoice: standing.verdict.id, supplier, number, amount }
}

// The newest comes first.
pub fn runs_of(payments: [Payment]) -> List<Run> {
  var runs = Map<Int, Run>()
  for payment in payments {
    runs.get_or_insert(payment.run, Run {
      id: payment.run,
      date: payment.date,
      payments: [],
    }).payments.push(payment)
  }

  runs.values().reversed()
}

pub fn Run.amount(self) -> Money { @payments.sum(payment => payment.amount) }

pub fn Run.deducted(self) -> Money { @payments.sum(payment => max(0, -payment.amount)) }

pub fn Run.csv(self) -> Text {
  var out = csv.Writer.for_people(',')
  out.write_row(["Date", "Supplier", "Invoice", "Amount"])
  for payment in @payments {
    out.write_row(["{payment.date}", payment.supplier, payment.number, "{payment.amount}"])
  }

  out.take_text()
}

// What one supplier owes back, however its invoices spell its name.
pub data Debt { supplier: Text, amount: Money = 0 }

pub fn debts_of(books: Books) -> List<Debt> {
  var debts = Map<Text, Debt>()
  for _, standing in books.standings {
    if standing.owed_back() == 0 { continue }
    supplier = standing.verdict.invoice.supplier
    debts.get_or_insert(name_key(supplier), Debt { supplier }).amount += standing.owed_back()
  }

  debts.values()
}
