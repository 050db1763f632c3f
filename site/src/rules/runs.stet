// The payments that were recorded together, and the file that lists them for the bank or the
// ledger.
import csv
import time { Date }
import ./journal { Payment }
import ./money { Money }

pub data Run { key id: Int, date: Date, payments: List<Payment> }

// The newest comes first.
pub fn runs_of(payments: [Payment]) -> List<Run> {
  var runs = Map<Int, Run>()
  for payment in payments {
    runs.get_or_insert(payment.run, Run {
      id: payment.run,
      date: payment.date,
      payments: [],
    }).payments.push(payment)
  }

  runs.values().reversed()
}

pub fn Run.amount(self) -> Money { @payments.sum(payment => payment.amount) }

pub fn Run.csv(self) -> Text {
  var out = csv.Writer.for_people(',')
  out.write_row(["Date", "Supplier", "Invoice", "Amount"])
  for payment in @payments {
    out.write_row(["{payment.date}", payment.supplier, payment.number, "{payment.amount}"])
  }

  out.take_text()
}
