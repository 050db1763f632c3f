// What would become of a draft if it were posted now.
import time { Date }
import ./books { Books }
import ./changes { Change, foresee, freed_duplicate }
import ./draft { Draft }
import ./journal { Journal }
import ./ledger { Ledger }
import ./money { Money }
import ./refusal { Refusal }
import ./verdict { Verdict, judge }

// `paid` and `refusal` can only come up when the draft corrects an invoice.
pub data Trial { ledger: Ledger, verdict: Verdict, paid: Money = 0, refusal: Refusal? = none }

// The invoice that a draft corrects may have been removed since, and the draft is then a new one.
pub fn corrected_id(journal: Journal, draft: Draft) -> Int? {
  id = try draft.corrects
  if journal.invoice(id) is none { none } else { id }
}

pub fn posting(journal: Journal, draft: Draft, today: Date) -> Change {
  Change.saving(:invoice(draft.invoice(today)), corrected_id(journal, draft))
}

pub fn try_out(journal: Journal, books: Books, draft: Draft, today: Date) -> Trial {
  if corrected_id(journal, draft) is some(id) {
    return try_correction(journal, books, id, posting(journal, draft, today))
  }

  // A new invoice changes nothing before it, so the journal needn't be played again.
  var ledger = copy books.ledger
  id = journal.next_id
  ledger.post(id, draft.invoice(today))
  Trial { verdict: judge(ledger, id, ledger.invoices[id]), ledger }
}

// If the payments or its credit notes stand in the way, the clerk still sees how the lines would
// match without them.
fn try_correction(journal: Journal, books: Books, id: Int, change: Change) -> Trial {
  after = foresee(journal, change) catch refusal {
    events = journal.events.filter((_, event) => event.credited() != id)
    unpaid = foresee(Journal { ..journal, events, payments: [] }, change) catch _ {
      panic("only a payment or a credit note can keep corrected books from standing")
    }

    return trial_in(unpaid, id, refusal)
  }

  trial_in(after, id, freed_duplicate(books, after, id))
}

fn trial_in(books: Books, id: Int, refusal: Refusal?) -> Trial {
  standing = books.standings[id]
  Trial { ledger: books.ledger, verdict: standing.verdict, paid: standing.paid, refusal }
}
