// What would become of a draft if it were posted now.
import time { Date }
import ./books { Books }
import ./changes { Change, edit_and_play, foresee }
import ./draft { Draft }
import ./journal { Journal }
import ./ledger { Ledger }
import ./money { Money }
import ./refusal { Refusal }
import ./verdict { Verdict, judge }

// `paid` and `refusal` can only come up when the draft corrects an invoice.
pub data Trial { ledger: Ledger, verdict: Verdict, paid: Money = 0, refusal: Refusal? = none }

// The invoice that a draft corrects may have been removed since, and the draft is then a new one.
pub fn corrected_id(journal: Journal, draft: Draft) -> Int? {
  id = try draft.corrects
  if journal.invoice(id) is none { none } else { id }
}

pub fn posting(journal: Journal, draft: Draft, today: Date) -> Change {
  Change.saving(:invoice(draft.invoice(today)), corrected_id(journal, draft))
}

pub fn try_out(journal: Journal, books: Books, draft: Draft, today: Date) -> Trial {
  if corrected_id(journal, draft) is some(id) {
    return try_correction(journal, books, id, posting(journal, draft, today))
  }

  // A new invoice changes nothing before it, so the journal needn't be played again.
  var ledger = copy books.ledger
  id = journal.next_id
  ledger.post(id, draft.invoice(today))
  Trial { verdict: judge(ledger, id, ledger.invoices[id]), ledger }
}

fn try_correction(journal: Journal, books: Books, id: Int, change: Change) -> Trial {
  match foresee(journal, books, change) {
    :accepted(after) => trial_in(after, id, none)
    :refused(refusal, some(after)) => trial_in(after, id, refusal)
    :refused(refusal, none) => trial_in(unhindered_books(journal, id, change), id, refusal)
  }
}

// If the payments or its credit notes stand in the way, the clerk still sees how the lines would
// match without them.
fn unhindered_books(journal: Journal, id: Int, change: Change) -> Books {
  events = journal.events.filter((_, event) => event.credited() != id)
  (edit_and_play(Journal { ..journal, events, payments: [] }, change).1) catch _ {
    panic("only a payment or a credit note can keep corrected books from standing")
  }
}

fn trial_in(books: Books, id: Int, refusal: Refusal?) -> Trial {
  standing = books.standings[id]
  Trial { ledger: books.ledger, verdict: standing.verdict, paid: standing.paid, refusal }
}
