import ./changes { apply }
import ./clerk { Clerk, State, history, insist }
import ./draft { KeyedLine }
import ./helpers { march }

// A new invoice, one that has been sent before, or a correction. Some have a line half keyed.
fn any_draft(edit clerk: Clerk, journal: Journal, turn: Int) -> Draft {
  var draft = Draft.of(clerk.invoice(journal), none)
  ids = journal.events.keys().filter(id => journal.invoice(id) is not none)
  if ids.get(turn % 5) is some(id) and journal.invoice(id) is some(posted) {
    if turn % 3 == 0 { draft = Draft.of(clerk.resent(posted), none) }
    if turn % 3 == 1 { draft = Draft.of(clerk.corrected(journal, posted), id) }
  }

  if turn % 4 == 0 {
    draft.lines.insert(0, KeyedLine { order: "PO-1", item: "A" })
  }

  draft
}

// The grid has to show what playing the whole journal gives, once the draft is in it.
fn expect_as_posted(journal: Journal, books: Books, draft: Draft) {
  trial = try_out(journal, books, draft, march(1))
  var posted = copy journal
  apply(edit posted, posting(journal, draft, march(1))) catch refusal {
    if refusal is not :frees_duplicate(_) { posted.payments = [] }
    if refusal is :credited_invoice_changed(_) {
      posted.events.retain((_, event) => event.credited() != trial.verdict.id)
    }

    (_, unhindered) = edit_and_play(posted, posting(journal, draft, march(1)))
    standing = unhindered.standings[trial.verdict.id]
    expect trial.refusal == refusal and trial.verdict == standing.verdict
    expect trial.paid == standing.paid
    return
  }

  after = Books.of(posted)
  standing = after.standings[draft.corrects else journal.next_id]
  expect trial.verdict == standing.verdict and trial.verdict.invoice == draft.invoice(march(1))
  expect trial.paid == standing.paid and trial.refusal is none
  expect trial.ledger == after.ledger
}

test "the grid's figures are those that the invoice has once it's posted" (seed: Int) {
  var clerk = Clerk(seed)
  for turn, step in history(seed, insist, count: 50) {
    State { journal, books } = step.before
    expect_as_posted(journal, books, any_draft(edit clerk, journal, turn))
  }
}
