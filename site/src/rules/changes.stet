// The ways in which the journal can change. A change is tried on a copy, and kept only if the books
// still stand, so no correction can take away the pieces that a payment was for. It goes through
// four stages, each with its own refusals:
//
// 1. `edit_journal` refuses what the papers show without being played.
// 2. `play_guarding_payments` refuses books that don't open, and more paid than should be.
// 3. `harm_to_others` refuses freeing a duplicate, or returning another invoice's pieces.
// 4. `refuse_without_yes` refuses until the clerk has answered any question.
//
// `edit_and_play` is the first two, `foresee` is the first three, and `apply` is all four.
import time { Date }
import ./books { Books }
import ./documents { BoxSize, CreditLine, CreditNote, Delivery, Order, is_same_name, name_key }
import ./journal { Event, Journal, paid_on, sent_to }
import ./ledger { Ledger, placement }
import ./numbers { have_same_digits }
import ./question { Counted, Question, Yeses }
import ./refusal { Refusal }
import ./runs { Run, deducts_rightly }

part edits, harms, asking, specs/changes

pub type Change =
  | add_order(Order)
  | amend_order(Order)
  | remove_order(number: Text)
  | enter(Event)
  | correct(id: Int, event: Event)
  | remove(id: Int)
  | pay(invoices: List<Int>, date: Date)
  | cancel_run(run: Int)

// Enters a paper, or puts it in the place of the one that it `corrects`.
pub fn Change.saving(paper: Event, corrects: Int?) -> Change {
  if corrects is some(id) { :correct(id, paper) } else { :enter(paper) }
}

pub fn apply(edit journal: Journal, change: Change, yeses: Yeses = Yeses {}) {
  claim if fails { identical(journal, old journal) }
  claim if succeeds { Books.of(journal) succeeds }
  claim if succeeds { treats_payments_rightly(change, old journal, journal) }
  claim if succeeds { changes_only_its_paper(change, old journal, journal) }
  claim if succeeds { enters_no_note_unasked(old journal, journal, yeses.notes) }
  claim if succeeds and Books.of(old journal) succeeds { keeps_paid_numbers(old journal, journal) }
  claim journal.first_held_by_parts() == old journal.first_held_by_parts()
  claim if succeeds and change is :correct(id, _) {
    if Books.of(old journal) returns before and Books.of(journal) returns after {
      keeps_duplicates_held(before, after, id)
    }
  }

  claim if succeeds and Books.of(old journal) returns before and Books.of(journal) returns after {
    adds_no_excess(before, after, change, old journal)
  }

  // `Ledger.credit` takes nothing from another invoice for a note with no return.
  claim if succeeds and change is :enter(:credit(note)) and note.has_return() {
    if Books.of(old journal) returns before and Books.of(journal) returns after {
      lowers_no_other(before, after, note.invoice)
    }
  }

  (changed, books) = edit_and_play(journal, change)
  if may_harm_others(change) and harm_to_others(change, Books.of(journal), books) is some(refusal) {
    fail refusal
  }

  // These come last, so that the clerk isn't asked about a note that would be refused anyway.
  refuse_without_yes(yeses, question_of_digits(journal, change))
  refuse_without_yes(yeses, question_of_counts(journal, change, books))

  journal = changed
}

// A refused change has `books` if it's only refused for its harm to other invoices.
pub type Forecast = accepted(books: Books) | refused(refusal: Refusal, books: Books?)

// What `apply` would do if the clerk said yes to any question. `before` is the journal's books.
pub fn foresee(journal: Journal, before: Books, change: Change) -> Forecast {
  after = (edit_and_play(journal, change) catch refusal { return :refused(refusal, none) }).1
  match harm_to_others(change, before, after) {
    some(refusal) => :refused(refusal, after)
    none => :accepted(after)
  }
}

// The journal after a change, and its books. A corrected paper keeps its turn, unless it would then
// take pieces or tolerance from an invoice that has been paid since. In that case it goes to the
// back.
pub fn edit_and_play(journal: Journal, change: Change) -> (Journal, Books) {
  claim if succeeds { treats_payments_rightly(change, journal, result.0) }
  claim if succeeds { changes_only_its_paper(change, journal, result.0) }
  claim if succeeds and Books.of(journal) succeeds { keeps_paid_numbers(journal, result.0) }
  claim if succeeds {
    result.0.first_held_by_parts() == journal.first_held_by_parts()
  }

  claim if succeeds {
    Books.of(result.0) returns after and identical(result.1, after)
  }

  claim if succeeds and Books.of(journal) returns was {
    adds_no_excess(was, result.1, change, journal)
  }

  var changed = edit_journal(journal, change)
  books = play_guarding_payments(journal, change, changed) catch refusal {
    :correct(id, _) = change else fail refusal
    give_last_turn(edit changed.events, id)
    play_guarding_payments(journal, change, changed)
  }

  (changed, books)
}

// The books of `changed`, which is what the change has made of `journal`.
fn play_guarding_payments(journal: Journal, change: Change, changed: Journal) -> Books {
  claim if succeeds { Books.of(changed) returns after and identical(result, after) }
  claim if succeeds and Books.of(journal) returns was {
    adds_no_excess(was, result, change, journal)
  }

  books = Books.of(changed)
  refuse_added_excess(journal, change, books)
  books
}
