// Whole histories of the books, with every kind of change, compared with the model at each step.
import json
import ./books { Books, Standing }
import ./changes { Change, apply, edit_and_play, foresee }
import ./clerk { State, apply_without_yes, history, insist }
import ./documents { Invoice }
import ./helpers { march }
import ./journal { Journal }
import ./question { Question, Yeses }
import ./refusal { Refusal }
import ./verdict { LineVerdict, Reason }
import ./model { LineOutcome, Outcome }

fn notes_drawn(books: Books, verdict: LineVerdict) -> List<Text> {
  charge = verdict.charge else return []
  lots = books.ledger.accounts[verdict.line.order].stocks[charge.place].lots
  notes = lots.flat_map(lot => {
    List.filled(
      lot.draws.sum(it => if it.source == charge.source { it.pieces } else { 0 }),
      lot.note,
    )
  })

  expect notes.size == charge.matched
  notes.sorted()
}

fn outcome_of(books: Books, standing: Standing) -> Outcome {
  verdict = standing.verdict
  lines = verdict.lines.map(line => LineOutcome {
    notes: notes_drawn(books, line),
    credited: line.credited.units,
    payable: line.payable.units,
    holds: line.holds.map(hold => (hold.reason, hold.amount.units)),
  })

  Outcome { id: verdict.id, suspicion: verdict.suspicion, paid: standing.paid.units, lines }
}

fn expect_asked(edit journal: Journal, change: Change, yeses: Yeses, question: Question) {
  expect apply(edit journal, change, yeses: yeses) fails Refusal.unanswered(question)
}

// Makes a change, and expects just the questions, the refusal or the journal that the model gives.
fn apply_as_modeled(edit journal: Journal, change: Change) {
  expected = model.after(journal, change)
  if expected is none {
    apply(edit journal, change) catch refusal {
      expect refusal is not :unanswered(_)
      fail refusal
    }

    panic("the model refuses this change")
  }

  (notes, counts) = (model.asked_about(journal, change), model.counted_already(journal, change))
  if not notes.is_empty() {
    (:enter(:delivery(it)) | :correct(_, :delivery(it))) = change else panic("it's a delivery")
    expect_asked(edit journal, change, Yeses { notes: notes[1..] }, :same_digits(it.note, notes))
  }

  if not counts.is_empty() {
    expect_asked(
      edit journal,
      change,
      Yeses { notes, counts: counts[1..] },
      :counted_already(counts),
    )
  }

  expect apply(edit journal, change, yeses: Yeses { notes, counts }) succeeds
  expect journal == expected and journal.events.keys() == expected?.events.keys()
}

test "the books agree with the model after every change" (seed: Int) {
  for step in history(seed, apply_as_modeled) {
    if step.refusal is not none { continue }
    State { journal, books } = step.after
    expect books.standings.map((_, it) => outcome_of(books, it)) == model.outcomes(journal)
  }
}

test "a forecast has the books or the refusal that making the change gives" (seed: Int) {
  for step in history(seed, insist) {
    if step.refusal is some(:unanswered(_)) { continue }
    match foresee(step.before.journal, step.before.books, step.change) {
      :accepted(books) => expect step.refusal is none and books == step.after.books
      :refused(refusal, _) => expect step.refusal == refusal
    }
  }
}

// The clerk has dealt with the duplicate itself, or has removed one of the pair.
fn is_ruling_on(change: Change, id: Int, twin: Int) -> Bool {
  match change {
    :enter(:release(release)) => release.invoice == id
    :correct(corrected, _) => corrected == id
    :remove(removed) => removed == id or removed == twin
    else => false
  }
}

test "a probable duplicate stays held until the clerk has ruled on it" (seed: Int) {
  for step in history(seed, insist) {
    for id, standing in step.before.books.standings {
      twin = standing.verdict.suspicion?.twin else continue
      expect is_ruling_on(step.change, id, twin)
        or step.after.books.standings[id].verdict.suspicion is not none
    }
  }
}

test "entering a credit note never lowers what's payable on another invoice" (seed: Int) {
  for step in history(seed, insist) {
    :enter(:credit(note)) = step.change else continue
    for id, was in step.before.books.standings {
      now = step.after.books.standings[id]
      expect id == note.invoice or now.verdict.payable() >= was.verdict.payable()
    }
  }
}

// A new delivery's rejects can't have gone back before it came, and a new size of box is no new
// tick.
test "without a yes, no paper adds ticks to an item's rejects, or rejects to its ticks" (
  seed: Int,
) {
  for step in history(seed, apply_without_yes) {
    if step.change is :enter(:delivery(_)) | :amend_order(_) | :add_order(_) { continue }
    for number, account in step.after.books.ledger.accounts {
      for place, now in account.stocks {
        was = step.before.books.ledger.accounts[number].stocks[place]
        if now.returned() > was.returned() { expect now.rejected() == 0 }
        if now.rejected() > was.rejected() { expect now.returned() == 0 }
      }
    }
  }
}

fn last_journal(seed: Int) -> Journal {
  history(seed, insist).last()?.after.journal else panic("a history has steps")
}

test "a number that has been paid is held if it comes again, whatever was done since" (seed: Int) {
  journal = last_journal(seed)
  for payment in journal.payments {
    again = Invoice {
      supplier: payment.supplier,
      number: payment.number,
      date: march(1),
      lines: [],
    }

    books = edit_and_play(journal, :enter(:invoice(again))).1
    expect books.standings[journal.next_id].verdict.suspicion?.likeness == :same_number
  }
}

// The order of the papers decides who's paid, and `==` on a Map ignores it.
test "any books are saved and read back with their papers in turn" (seed: Int) {
  journal = last_journal(seed)
  loaded = json.decode<Journal>(json.encode(journal))
  expect loaded == journal and loaded.events.keys() == journal.events.keys()
}

fn kind_of(change: Change) -> Text {
  match change {
    :enter(:release(_)) => "release"
    :enter(:credit(_)) => "credit"
    :correct(_, :credit(_)) => "correct_credit"
    else => "{change}".cut('(').0
  }
}

// If the clerk never got somewhere, the tests above would pass without having looked there.
test "those histories reach every kind of change, refusal and hold" {
  var seen = Set<Text>()
  for seed in 0..80 {
    for step in history(seed, insist) {
      if step.refusal is some(refusal) {
        name = if refusal is :unanswered(question) { "{question}" } else { "{refusal}" }
        seen.add(name.cut('(').0)
        continue
      }

      (change, before) = (step.change, step.before.journal)
      State { journal, books } = step.after
      if journal != before { seen.add(kind_of(change)) }
      for it in model.counted_already(before, change) {
        seen.add(if it.is_returned { "asked about ticks" } else { "asked about rejects" })
      }

      if change is :correct(_, _) and journal.events.keys() != before.events.keys() {
        seen.add("sent to the back")
      }

      if journal.payments.any(it => it.amount < 0) { seen.add("deduction") }
      if books.ledger.accounts.any((_, it) => it.stocks.any(stock => stock.returned() > 0)) {
        seen.add("went back")
      }

      if change is :cancel_run(run) and journal.payments.any(it => it.run > run) {
        seen.add("earlier run taken back")
      }

      for _, standing in books.standings {
        for reason in standing.verdict.reasons() { seen.add(reason.name) }
        if standing.owed_back() > 0 { seen.add("owed back") }
      }
    }
  }

  changes = """
    add_order amend_order remove_order enter release correct remove pay cancel_run credit
    correct_credit
    """
  refusals = """
    repeated_order repeated_note delivered_without_order delivered_without_item overpaid
    paid_invoice_changed paid_invoice_renumbered frees_duplicate same_digits repeated_credit
    too_much_credited too_many_credited credited_without_order credited_invoice_changed
    paid_below_zero returned_without_order too_many_returned lowers_other
    """
  for kind in "{changes} {refusals}".words() { expect seen.has(kind) }
  expect Reason.all.all(reason => seen.has(reason.name))
  expect seen.has("sent to the back") and seen.has("earlier run taken back")
  expect seen.has("owed back") and seen.has("deduction") and seen.has("went back")
  expect seen.has("asked about ticks") and seen.has("asked about rejects")
}
