// The ways in which the journal can change. A change is tried on a copy, and kept only if the books
// still stand, so no correction can take away the pieces that a payment was for.
import time { Date }
import ./books { Books }
import ./documents { Order }
import ./journal { Event, Journal, Payment }
import ./refusal { Refusal }

pub type Change =
  | add_order(Order)
  | amend_order(Order)
  | remove_order(number: Text)
  | enter(Event)
  | correct(id: Int, event: Event)
  | remove(id: Int)
  | pay(invoices: List<Int>, date: Date)
  | cancel_run(run: Int)

pub fn apply(edit journal: Journal, change: Change) {
  claim if fails { identical(journal, old journal) }

  changed = proposed(journal, change)
  _ = Books.of(changed)
  journal = changed
}

// The books as they would be after a change.
pub fn foresee(journal: Journal, change: Change) -> Books { Books.of(proposed(journal, change)) }

fn proposed(take journal: Journal, change: Change) -> Journal {
  match change {
    :add_order(order) => journal.orders.push(order)
    :amend_order(order) => {
      place = journal.orders.find_where(it => it.number == order.number) else fail Refusal.missing
      journal.orders[place] = order
    }
    :remove_order(number) => journal.orders.retain(order => order.number != number)
    :enter(event) => {
      id = new_id(edit journal)
      journal.events[id] = event
    }
    :correct(id, event) => correct(edit journal, id, event)
    :remove(id) => journal.events.retain((other, _) => other != id)
    :pay(invoices, date) => pay(edit journal, invoices, date)
    :cancel_run(run) => journal.payments.retain(payment => payment.run != run)
  }

  journal
}

fn new_id(edit journal: Journal) -> Int {
  journal.next_id += 1
  journal.next_id - 1
}

// A corrected paper keeps its turn, unless it would then take pieces or tolerance from an invoice
// that has been paid since. In that case it goes to the back.
fn correct(edit journal: Journal, id: Int, event: Event) {
  if not journal.events.has(id) { fail Refusal.missing }
  journal.events[id] = event
  _ = Books.of(journal) catch _ { send_to_back(edit journal.events, id) }
}

// An invoice's releases go with it, since one that came before the invoice would release nothing.
fn send_to_back(edit events: Map<Int, Event>, id: Int) {
  moving = events.filter((other, event) => other == id or event.released() == id)
  events.retain((other, _) => not moving.has(other))
  for other, event in moving { events[other] = event }
}

// Pays whatever is due on each of these invoices.
fn pay(edit journal: Journal, invoices: [Int], date: Date) {
  books = Books.of(journal)
  run = new_id(edit journal)
  for id, standing in books.standings {
    amount = standing.due()
    if amount == 0 or not invoices.has(id) { continue }
    invoice = standing.verdict.invoice
    (supplier, number) = (invoice.supplier, invoice.number)
    journal.payments.push(Payment { run, date, invoice: id, supplier, number, amount })
  }
}
