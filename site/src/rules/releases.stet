// The clerk's answers that an invoice isn't a duplicate. Suspicions are worked out afresh whenever
// the journal is played, but these stand whatever has become of the invoices since.
import json { Json }
import ./duplicates { Suspicion, twins_of }
import ./journal { Journal }
import ./ledger { Ledger }

// The invoice was held for `dismissed`, and `listed` has all that it was shown to be like. `copies`
// are those of them that were held for being like it, and need their own releases.
pub data Release is Json {
  invoice: Int,
  dismissed: Suspicion,
  listed: List<Suspicion> = [],
  copies: List<Int> = [],
}

// It's none unless the invoice is held as a probable duplicate.
pub fn Release.of(ledger: Ledger, invoice: Int) -> Release? {
  dismissed = try ledger.invoices.get(invoice)?.suspicion
  listed = twins_of(ledger.invoices, invoice)
  copies = listed.map(it => it.twin).filter(it => ledger.invoices[it].suspicion?.twin == invoice)
  Release { invoice, dismissed, listed, copies }
}

// An older release was saved before releases had lists. So that its books keep their figures, it
// answers only for `dismissed`, and gives its invoice no turn unless that's held when it's played.
fn Release.is_older(self) -> Bool { @listed.is_empty() }

// What all the releases in a journal say about each invoice, by the invoice's id. `turns` has the
// id of its last release, unless they're all older ones.
pub type Rulings { turns: Map<Int, Int>, answered: Map<Int, List<Suspicion>> }

pub fn Rulings.of(journal: Journal) -> Rulings {
  var turns = Map<Int, Int>(), answered = Map<Int, List<Suspicion>>()
  for id, event in journal.events {
    // A release that comes before its invoice releases nothing.
    if event is :invoice(_) { _ = turns.swap_remove(id) }
    :release(release) = event else continue
    Release { invoice, dismissed, listed, copies } = release
    if not release.is_older() or turns.has(invoice) { turns[invoice] = id }
    answered.get_or_insert(invoice, []).extend([dismissed] + listed)

    // A correction can put either of the two behind the other, so the answer goes both ways.
    for shown in listed {
      if copies.has(shown.twin) { continue }
      answered.get_or_insert(shown.twin, []).push(Suspicion { ..shown, twin: invoice })
    }
  }

  Rulings { turns, answered }
}

// A released invoice waits for its last release, even if it's now like no other, since that's
// where it took its turn.
pub fn Rulings.has_later_turn(self, invoice: Int) -> Bool { @turns.has(invoice) }

// The suspicions that are ended by playing the release `id`. It's none if the invoice's turn is at
// another release.
pub fn Rulings.dismissed_by(self, id: Int, release: Release) -> List<Suspicion>? {
  turn = @turns.get(release.invoice) else return [release.dismissed]
  if id == turn { @answered[release.invoice] } else { none }
}
