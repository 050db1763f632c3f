// All that's saved: the papers in the order that they were entered, and the payments. Everything
// else is worked out from these.
import json { Json }
import time { Date }
import ./documents { Delivery, Invoice, Order }
import ./ledger { Suspicion }
import ./money { Money }

pub type Event is Json = delivery(Delivery) | invoice(Invoice) | release(Release)

pub data Release is Json { invoice: Int, dismissed: Suspicion }

// The id of the invoice that this releases.
pub fn Event.released(self) -> Int? {
  :release(release) = self else return none
  release.invoice
}

// The payments that were recorded together share a `run`.
pub data Payment is Json {
  run: Int,
  date: Date,
  invoice: Int,
  supplier: Text,
  number: Text,
  amount: Money,
} where amount > 0

pub data Journal is Json {
  orders: List<Order>,
  events: Map<Int, Event>,
  payments: List<Payment>,
  next_id: Int,
  is_sample: Bool = false,
}

pub fn Journal.empty() -> Journal {
  Journal { orders: [], events: Map(), payments: [], next_id: 1 }
}

pub fn Journal.invoice(self, id: Int) -> Invoice? {
  :invoice(invoice) = try @events.get(id) else return none
  invoice
}

pub fn Journal.delivery(self, id: Int) -> Delivery? {
  :delivery(delivery) = try @events.get(id) else return none
  delivery
}
