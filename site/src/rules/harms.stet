// Harm that shows only when the books before a change are compared with those after it. The books
// would still open, so nothing else would refuse it.
part of changes

// Books can stand with more paid than payable on a credited invoice, so this refuses a change that
// wrongly adds to that. `journal` is from before the change, and is only played if it's needed.
fn refuse_added_excess(journal: Journal, change: Change, after: Books) {
  claim if succeeds and Books.of(journal) returns was {
    adds_no_excess(was, after, change, journal)
  }

  if after.standings.all((id, it) => it.owed_back() == 0 or may_add_excess(journal, change, id)) {
    return
  }

  before = Books.of(journal)
  for id, it in after.standings {
    is_more = it.owed_back() > (before.standings.get(id)?.owed_back() else 0)
    if is_more and not may_add_excess(journal, change, id) {
      fail Refusal.overpaid(it.verdict.invoice.number, it.paid, it.verdict.payable())
    }
  }
}

fn may_add_excess(journal: Journal, change: Change, invoice: Int) -> Bool {
  match change {
    :enter(event) => event.credited() == invoice
    :correct(id, _) | :remove(id) => journal.credit_note(id)?.invoice == invoice
    :cancel_run(_) => true
    else => false
  }
}

// Other changes needn't have the books from before them played, to be compared.
fn may_harm_others(change: Change) -> Bool {
  change is :correct(_, _) or (change is :enter(:credit(note)) and note.has_return())
}

fn harm_to_others(change: Change, before: Books, after: Books) -> Refusal? {
  match change {
    :correct(id, _) => freed_duplicate(before, after, id)
    :enter(:credit(note)) if note.has_return() => lowered_other(before, after, note.invoice)
    else => none
  }
}

// Suspicions are worked out afresh, so a correction can leave a copy with nothing to be like. It's
// no less a copy for that, and only the clerk may say that it isn't one.
fn freed_duplicate(before: Books, after: Books, corrected: Int) -> Refusal? {
  claim (result is none) == keeps_duplicates_held(before, after, corrected)

  for id, standing in before.standings {
    if id == corrected or standing.verdict.suspicion is none { continue }
    if after.standings.get(id)?.verdict.suspicion is none {
      return :frees_duplicate(standing.verdict.invoice.number)
    }
  }

  none
}

// If a line with a return is still waiting for its pieces, they may only be had from another
// invoice.
fn lowered_other(before: Books, after: Books, credited: Int) -> Refusal? {
  claim (result is none) == lowers_no_other(before, after, credited)

  for id, standing in before.standings {
    if id == credited { continue }
    if (after.standings.get(id)?.verdict.payable() else 0) < standing.verdict.payable() {
      return :lowers_other(standing.verdict.invoice.number)
    }
  }

  none
}
