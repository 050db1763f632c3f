// All that's saved: the papers in the order that they were entered, and the payments. Everything
// else is worked out from these.
import json { Json }
import time { Date }
import ./credit { pieces_returned }
import ./documents {
  CreditLine, CreditNote, Delivery, Invoice, Item, Order, is_same_name, name_key,
}
import ./money { Money }
import ./numbers { have_same_digits }
import ./releases { Release }

pub type Event is Json =
  | delivery(Delivery)
  | invoice(Invoice)
  | release(Release)
  | credit(CreditNote)

// The id of the invoice that this releases.
pub fn Event.released(self) -> Int? {
  :release(release) = self else return none
  release.invoice
}

// The id of the invoice that this credits.
pub fn Event.credited(self) -> Int? {
  :credit(note) = self else return none
  note.invoice
}

// The payments that were recorded together share a `run`. A negative one is a deduction.
pub data Payment is Json {
  run: Int,
  date: Date,
  invoice: Int,
  supplier: Text,
  number: Text,
  amount: Money,
} where amount != 0

// Books were once saved without the rule that compares the parts of invoices' numbers, and it
// mustn't change their figures. `parts_from` is the first id that has been given out since, if any.
pub data Journal is Json {
  orders: List<Order>,
  events: Map<Int, Event>,
  payments: List<Payment>,
  next_id: Int,
  is_sample: Bool = false,
  parts_from: Int? = none,
}

pub fn Journal.empty() -> Journal {
  Journal { orders: [], events: Map(), payments: [], next_id: 1 }
}

// Invoices from this id on can be held for their numbers' parts. A correction keeps its id.
pub fn Journal.first_held_by_parts(self) -> Int { @parts_from else @next_id }

// The order of the papers decides who's paid, and `==` on a Map ignores it.
pub fn Journal.is_identical(self, other: Journal) -> Bool {
  claim result == identical(self, other)

  proof maps_go_by_entries()
  self == other and @events.keys() == other.events.keys()
}

pub fn Journal.invoice(self, id: Int) -> Invoice? {
  :invoice(invoice) = try @events.get(id) else return none
  invoice
}

pub fn Journal.delivery(self, id: Int) -> Delivery? {
  :delivery(delivery) = try @events.get(id) else return none
  delivery
}

pub fn Journal.credit_note(self, id: Int) -> CreditNote? {
  :credit(note) = try @events.get(id) else return none
  note
}

pub fn Journal.is_credited(self, invoice: Int) -> Bool {
  @events.any((_, event) => event.credited() == invoice)
}

// The lines of all the credit notes on one invoice.
pub spec fn Journal.credits(self, invoice: Int) -> [CreditLine] {
  @events.entry_list().flat_map(entry => entry.value.credits(invoice))
}

pub spec fn Event.credits(self, invoice: Int) -> [CreditLine] {
  if self is :credit(note) and note.invoice == invoice { note.lines } else { [] }
}

// The notes on this delivery's order that have its digits, apart from the paper `id`.
pub fn Journal.notes_like(self, id: Int, delivery: Delivery) -> List<Delivery> {
  claim every other, event in @events {
    if other != id and event is :delivery(it) and it.order == delivery.order {
      not have_same_digits(delivery.note, it.note) or result.has(it)
    }
  }

  var found = List<Delivery>()
  for other, event in @events {
    :delivery(it) = event else continue
    if other != id and it.order == delivery.order and have_same_digits(delivery.note, it.note) {
      found.push(it)
    }
  }

  found
}

// What the delivery notes say came of one order's item, less what they say was rejected.
pub spec fn Journal.accepted_pieces(self, order: Str, item: Str) -> Int {
  @events.entry_list().sum(entry => entry.value.accepted_pieces(order, item))
}

pub spec fn Event.accepted_pieces(self, order: Str, item: Str) -> Int {
  if self is :delivery(delivery) { delivery.accepted_pieces(order, item) } else { 0 }
}

// What the credit notes say was returned of one order's item.
pub spec fn Journal.returned_pieces(self, order: Str, item: Item?) -> Int {
  @events.entry_list().sum(entry => entry.value.returned_pieces(self, order, item))
}

pub spec fn Event.returned_pieces(self, journal: Journal, order: Str, item: Item?) -> Int {
  :credit(note) = self else return 0
  pieces_returned(note, journal.invoice(note.invoice), order, item)
}

// Whether two of the papers are the same delivery note, for the same order, with something on it.
pub spec fn Journal.is_same_note(self, id: Int, other: Int) -> Bool {
  a = @delivery(id) else return false
  b = @delivery(other) else return false
  a.order == b.order
    and is_same_name(a.note, b.note)
    and not a.receipts.is_empty()
    and not b.receipts.is_empty()
}

// The cents that these payments send to one supplier, after their deductions.
pub spec fn sent_to(payments: [Payment], supplier_key: Str) -> Int {
  payments.sum(payment => if name_key(payment.supplier) == supplier_key {
    payment.amount.units
  } else {
    0
  })
}

// The cents that these payments put toward one invoice.
pub spec fn paid_on(payments: [Payment], id: Int) -> Int {
  payments.sum(payment => if payment.invoice == id { payment.amount.units } else { 0 })
}
