// What's claimed of a change. None of this runs, and it's kept apart from the code that it checks.
part of changes

// Entering a credit note never lowers what's payable on another invoice.
spec fn lowers_no_other(before: Books, after: Books, credited: Int) -> Bool {
  every id, standing in before.standings {
    id == credited
      or (after.standings.get(id)?.verdict.payable_cents() else 0)
        >= standing.verdict.payable_cents()
  }
}

// Only an invoice's own credit notes, or taking back a run, add to what's owed back on it.
spec fn adds_no_excess(before: Books, after: Books, change: Change, journal: Journal) -> Bool {
  every id, standing in after.standings {
    standing.excess() <= (before.standings.get(id)?.excess() else 0) or match change {
      :enter(:credit(note)) => note.invoice == id
      :correct(paper, _) | :remove(paper) =>
        journal.events.get(paper) is some(:credit(note)) and note.invoice == id
      :cancel_run(_) => true
      else => false
    }
  }
}

// No other delivery note, invoice or credit note is lost, altered or copied.
spec fn changes_only_its_paper(change: Change, before: Journal, after: Journal) -> Bool {
  every id: Int {
    after.events.get(id) == match change {
      :enter(event) if id == before.next_id => some(event)
      :correct(corrected, event) if id == corrected => some(event)
      :remove(removed) if id == removed => none
      else => before.events.get(id)
    }
  }
}

// A note only comes to have the digits of another on its order if the clerk has dismissed that one.
spec fn enters_no_note_unasked(before: Journal, after: Journal, dismissed: [Delivery]) -> Bool {
  every id: Int, other: Int {
    if id != other and after.delivery(id) is some(it) and after.delivery(other) is some(like) {
      it.order != like.order
        or not have_same_digits(it.note, like.note)
        or (before.delivery(id)?.note == it.note and before.delivery(id)?.order == it.order)
        or dismissed.has(like)
    }
  }
}

// An invoice keeps its number for as long as a payment stands on it.
spec fn keeps_paid_numbers(before: Journal, after: Journal) -> Bool {
  every payment in before.payments {
    before.invoice(payment.invoice) is some(was)
      and after.invoice(payment.invoice) is some(now)
      and is_same_name(was.number, now.number)
  }
}

// Apart from the corrected paper, whatever was held as a probable duplicate still is.
spec fn keeps_duplicates_held(before: Books, after: Books, corrected: Int) -> Bool {
  every id, standing in before.standings {
    id == corrected
      or standing.verdict.suspicion is none
      or after.standings.get(id)?.verdict.suspicion is not none
  }
}

// A payment stands until its own run is taken back, and only paying adds one.
spec fn treats_payments_rightly(change: Change, before: Journal, after: Journal) -> Bool {
  match change {
    :pay(invoices, _) => has_paid(invoices, before, after)
    :cancel_run(run) => after.payments == before.payments.filter(payment => payment.run != run)
    else => after.payments == before.payments
  }
}

// In a run of its own, each chosen invoice has been paid up to just what's payable, and no other.
// Nothing is deducted twice, and a supplier that's left owing something back has been sent nothing.
spec fn has_paid(invoices: [Int], before: Journal, after: Journal) -> Bool {
  run = before.next_id
  before.payments.is_prefix_of(after.payments)
    and (every at, payment in after.payments {
      (payment.run == run) == (at >= before.payments.size)
    })
    and if Books.of(before) returns books {
      deducts_rightly(after.payments[before.payments.size..], books)
        and every id, standing in books.standings {
          (paid, payable) = (paid_on(after.payments, id), standing.verdict.payable_cents())
          if standing.excess() > 0 {
            supplier = name_key(standing.verdict.invoice.supplier)
            payable <= paid <= standing.paid.units
              and (paid == payable
                or sent_to(after.payments, supplier) == sent_to(before.payments, supplier))
          } else {
            paid == if invoices.has(id) { payable } else { standing.paid.units }
          }
        }
    }
}
