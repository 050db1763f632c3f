// What each change does to the journal. These refuse only what the papers show without being
// played: a paper that's missing, a change to an invoice that has a credit note, and a new number
// for a paid one.
part of changes

fn edit_journal(take journal: Journal, change: Change) -> Journal {
  claim if succeeds { treats_payments_rightly(change, old journal, result) }
  claim if succeeds { changes_only_its_paper(change, old journal, result) }

  match change {
    :add_order(order) => journal.orders.push(order)
    :amend_order(order) => {
      place = journal.orders.find_where(it => it.number == order.number) else fail Refusal.missing
      journal.orders[place] = order
    }
    :remove_order(number) => journal.orders.retain(order => order.number != number)
    :enter(event) => {
      id = new_id(edit journal)
      journal.events[id] = event
    }
    :correct(id, event) => correct(edit journal, id, event)
    :remove(id) => {
      refuse_if_credited(journal, id)
      journal.events.retain((other, _) => other != id)
    }
    :pay(invoices, date) => pay(edit journal, invoices, date)
    :cancel_run(run) => journal.payments.retain(payment => payment.run != run)
  }

  journal
}

fn new_id(edit journal: Journal) -> Int {
  journal.parts_from = journal.first_held_by_parts()
  journal.next_id += 1
  journal.next_id - 1
}

// A credit note names its invoice's lines by their positions, so those have to stay as they are.
pub fn refuse_if_credited(journal: Journal, id: Int) {
  invoice = journal.invoice(id) else return
  if journal.is_credited(id) { fail Refusal.credited_invoice_changed(invoice.number) }
}

fn correct(edit journal: Journal, id: Int, event: Event) {
  if not journal.events.has(id) { fail Refusal.missing }
  refuse_if_credited(journal, id)

  // Or else the number that was paid could be posted and paid again.
  if journal.invoice(id) is some(was) and event is :invoice(now) {
    is_paid = journal.payments.any(payment => payment.invoice == id)
    if is_paid and not is_same_name(was.number, now.number) {
      fail Refusal.paid_invoice_renumbered(was.number)
    }
  }

  journal.events[id] = event
}

// An invoice's releases go with it, since one that came before the invoice would release nothing.
fn give_last_turn(edit events: Map<Int, Event>, id: Int) {
  claim every other: Int { events.get(other) == (old events).get(other) }

  moving = events.filter((other, event) => other == id or event.released() == id)
  events.retain((other, _) => not moving.has(other))
  for other, event in moving { events[other] = event }
}

fn pay(edit journal: Journal, invoices: [Int], date: Date) {
  claim if succeeds { has_paid(invoices, old journal, journal) }

  books = Books.of(journal)
  id = new_id(edit journal)
  journal.payments += Run(books, invoices, id, date).payments
}
