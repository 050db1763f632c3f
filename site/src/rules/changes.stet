// The ways in which the journal can change. A change is tried on a copy, and kept only if the books
// still stand, so no correction can take away the pieces that a payment was for.
import time { Date }
import ./books { Books }
import ./counted { rejects_of_returned, returns_of_rejected }
import ./documents { Delivery, Order, is_same_name, name_key }
import ./journal { Event, Journal, paid_on, sent_to }
import ./numbers { have_same_digits }
import ./question { Question, Yeses }
import ./refusal { Refusal }
import ./runs { Run, deducts_rightly }

part specs/changes

pub type Change =
  | add_order(Order)
  | amend_order(Order)
  | remove_order(number: Text)
  | enter(Event)
  | correct(id: Int, event: Event)
  | remove(id: Int)
  | pay(invoices: List<Int>, date: Date)
  | cancel_run(run: Int)

// Enters a paper, or puts it in the place of the one that it `corrects`.
pub fn Change.saving(paper: Event, corrects: Int?) -> Change {
  if corrects is some(id) { :correct(id, paper) } else { :enter(paper) }
}

pub fn apply(edit journal: Journal, change: Change, yeses: Yeses = Yeses {}) {
  claim if fails { identical(journal, old journal) }
  claim if succeeds { Books.of(journal) succeeds }
  claim if succeeds { treats_payments_rightly(change, old journal, journal) }
  claim if succeeds { changes_only_its_paper(change, old journal, journal) }
  claim if succeeds { enters_no_note_unasked(old journal, journal, yeses.notes) }
  claim if succeeds and Books.of(old journal) succeeds { keeps_paid_numbers(old journal, journal) }
  claim journal.first_held_by_parts() == old journal.first_held_by_parts()
  claim if succeeds and change is :correct(id, _) {
    if Books.of(old journal) returns before and Books.of(journal) returns after {
      keeps_duplicates_held(before, after, id)
    }
  }

  claim if succeeds and Books.of(old journal) returns before and Books.of(journal) returns after {
    adds_no_excess(before, after, change, old journal)
  }

  // `Ledger.credit` takes nothing from another invoice for a note with no return.
  claim if succeeds and change is :enter(:credit(note)) and note.has_return() {
    if Books.of(old journal) returns before and Books.of(journal) returns after {
      lowers_no_other(before, after, note.invoice)
    }
  }

  (changed, books) = outcome(journal, change)
  if change is :enter(:credit(note))
      and note.has_return()
      and lowered_other(Books.of(journal), books, note.invoice) is some(refusal) {
    fail refusal
  }

  if change is :correct(id, _) and freed_duplicate(Books.of(journal), books, id) is some(refusal) {
    fail refusal
  }

  // These come last, so that the clerk isn't asked about a note that would be refused anyway.
  refuse_without_yes(yeses, question_of_digits(journal, change))
  refuse_without_yes(yeses, question_of_counts(journal, change, books))

  journal = changed
}

// The journal after a change, and its books. A corrected paper keeps its turn, unless it would then
// take pieces or tolerance from an invoice that has been paid since. In that case it goes to the
// back.
fn outcome(journal: Journal, change: Change) -> (Journal, Books) {
  claim if succeeds { treats_payments_rightly(change, journal, result.0) }
  claim if succeeds { changes_only_its_paper(change, journal, result.0) }
  claim if succeeds and Books.of(journal) succeeds { keeps_paid_numbers(journal, result.0) }
  claim if succeeds {
    result.0.first_held_by_parts() == journal.first_held_by_parts()
  }

  claim if succeeds {
    Books.of(result.0) returns after and identical(result.1, after)
  }

  claim if succeeds and Books.of(journal) returns was {
    adds_no_excess(was, result.1, change, journal)
  }

  var changed = proposed(journal, change)
  books = books_after(journal, change, changed) catch refusal {
    :correct(id, _) = change else fail refusal
    give_last_turn(edit changed.events, id)
    books_after(journal, change, changed)
  }

  (changed, books)
}

// The books of `changed`, which is what the change has made of `journal`. Books can stand with more
// paid than payable on a credited invoice, so this also refuses a change that wrongly adds to that.
fn books_after(journal: Journal, change: Change, changed: Journal) -> Books {
  claim if succeeds { Books.of(changed) returns after and identical(result, after) }
  claim if succeeds and Books.of(journal) returns was {
    adds_no_excess(was, result, change, journal)
  }

  books = Books.of(changed)
  if books.standings.all((id, it) => it.owed_back() == 0 or may_add_excess(journal, change, id)) {
    return books
  }

  before = Books.of(journal)
  for id, it in books.standings {
    is_more = it.owed_back() > (before.standings.get(id)?.owed_back() else 0)
    if is_more and not may_add_excess(journal, change, id) {
      fail Refusal.overpaid(it.verdict.invoice.number, it.paid, it.verdict.payable())
    }
  }

  books
}

fn may_add_excess(journal: Journal, change: Change, invoice: Int) -> Bool {
  match change {
    :enter(event) => event.credited() == invoice
    :correct(id, _) | :remove(id) => journal.credit_note(id)?.invoice == invoice
    :cancel_run(_) => true
    else => false
  }
}

fn refuse_without_yes(yeses: Yeses, question: Question?) {
  if question is some(it) and not yeses.cover(it) { fail Refusal.unanswered(it) }
}

// A new or renumbered note is asked about if others on its order have its digits.
fn question_of_digits(journal: Journal, change: Change) -> Question? {
  match change {
    :enter(:delivery(it)) => :same_digits(it.note, journal.notes_like(journal.next_id, it))
    :correct(id, :delivery(it)) => {
      was = journal.delivery(id)
      is_same_number = was?.note == it.note and was?.order == it.order
      if is_same_number { none } else { :same_digits(it.note, journal.notes_like(id, it)) }
    }
    else => none
  }
}

// A change is asked about if it may be counting pieces as bad for a second time.
fn question_of_counts(journal: Journal, change: Change, after: Books) -> Question? {
  counts = match change {
    :enter(:credit(note)) => rejects_of_returned(after.ledger, note, none)
    :correct(id, :credit(note)) => rejects_of_returned(after.ledger, note, journal.credit_note(id))
    :correct(id, :delivery(it)) => returns_of_rejected(after.ledger, it, journal.delivery(id))
    else => return none
  }

  :counted_already(counts)
}

// Suspicions are worked out afresh, so a correction can leave a copy with nothing to be like. It's
// no less a copy for that, and only the clerk may say that it isn't one.
pub fn freed_duplicate(before: Books, after: Books, corrected: Int) -> Refusal? {
  claim (result is none) == keeps_duplicates_held(before, after, corrected)

  for id, standing in before.standings {
    if id == corrected or standing.verdict.suspicion is none { continue }
    if after.standings.get(id)?.verdict.suspicion is none {
      return :frees_duplicate(standing.verdict.invoice.number)
    }
  }

  none
}

// If a line with a return is still waiting for its pieces, they may only be had from another
// invoice.
pub fn lowered_other(before: Books, after: Books, credited: Int) -> Refusal? {
  claim (result is none) == lowers_no_other(before, after, credited)

  for id, standing in before.standings {
    if id == credited { continue }
    if (after.standings.get(id)?.verdict.payable() else 0) < standing.verdict.payable() {
      return :lowers_other(standing.verdict.invoice.number)
    }
  }

  none
}

// The books as they would be after a change, even one that would free a duplicate or lower what's
// payable on another invoice.
pub fn foresee(journal: Journal, change: Change) -> Books { outcome(journal, change).1 }

fn proposed(take journal: Journal, change: Change) -> Journal {
  claim if succeeds { treats_payments_rightly(change, old journal, result) }
  claim if succeeds { changes_only_its_paper(change, old journal, result) }

  match change {
    :add_order(order) => journal.orders.push(order)
    :amend_order(order) => {
      place = journal.orders.find_where(it => it.number == order.number) else fail Refusal.missing
      journal.orders[place] = order
    }
    :remove_order(number) => journal.orders.retain(order => order.number != number)
    :enter(event) => {
      id = new_id(edit journal)
      journal.events[id] = event
    }
    :correct(id, event) => correct(edit journal, id, event)
    :remove(id) => {
      refuse_if_credited(journal, id)
      journal.events.retain((other, _) => other != id)
    }
    :pay(invoices, date) => pay(edit journal, invoices, date)
    :cancel_run(run) => journal.payments.retain(payment => payment.run != run)
  }

  journal
}

fn new_id(edit journal: Journal) -> Int {
  journal.parts_from = journal.first_held_by_parts()
  journal.next_id += 1
  journal.next_id - 1
}

// A credit note names its invoice's lines by their positions, so those have to stay as they are.
pub fn refuse_if_credited(journal: Journal, id: Int) {
  invoice = journal.invoice(id) else return
  if journal.is_credited(id) { fail Refusal.credited_invoice_changed(invoice.number) }
}

fn correct(edit journal: Journal, id: Int, event: Event) {
  if not journal.events.has(id) { fail Refusal.missing }
  refuse_if_credited(journal, id)

  // Or else the number that was paid could be posted and paid again.
  if journal.invoice(id) is some(was) and event is :invoice(now) {
    is_paid = journal.payments.any(payment => payment.invoice == id)
    if is_paid and not is_same_name(was.number, now.number) {
      fail Refusal.paid_invoice_renumbered(was.number)
    }
  }

  journal.events[id] = event
}

// An invoice's releases go with it, since one that came before the invoice would release nothing.
fn give_last_turn(edit events: Map<Int, Event>, id: Int) {
  claim every other: Int { events.get(other) == (old events).get(other) }

  moving = events.filter((other, event) => other == id or event.released() == id)
  events.retain((other, _) => not moving.has(other))
  for other, event in moving { events[other] = event }
}

fn pay(edit journal: Journal, invoices: [Int], date: Date) {
  claim if succeeds { has_paid(invoices, old journal, journal) }

  books = Books.of(journal)
  id = new_id(edit journal)
  journal.payments += Run(books, invoices, id, date).payments
}
