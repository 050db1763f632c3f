// What all the releases in a journal say about each invoice. Likenesses are worked out afresh
// whenever the journal is played, but these stand whatever has become of the invoices since.
import ./duplicates { Suspicion }
import ./journal { Journal, Release }

// Both are kept by an invoice's id. `last_releases` leaves out an invoice whose releases all date
// from before they had lists. Those answer for just one twin, and only while it's suspected.
pub type Rulings { last_releases: Map<Int, Int>, answered: Map<Int, List<Suspicion>> }

pub fn Rulings.of(journal: Journal) -> Rulings {
  var last_releases = Map<Int, Int>(), answered = Map<Int, List<Suspicion>>()
  for id, event in journal.events {
    // A release that comes before its invoice releases nothing.
    if event is :invoice(_) { _ = last_releases.swap_remove(id) }
    :release(Release { invoice, dismissed, listed, copies }) = event else continue
    if not listed.is_empty() or last_releases.has(invoice) { last_releases[invoice] = id }
    answered.get_or_insert(invoice, []).extend([dismissed] + listed)

    // A correction can put either of the two behind the other, so the answer goes both ways.
    for shown in listed {
      if copies.has(shown.twin) { continue }
      answered.get_or_insert(shown.twin, []).push(Suspicion { ..shown, twin: invoice })
    }
  }

  Rulings { last_releases, answered }
}

// A released invoice is held until its last release, even if it's now like no other, since that's
// where it took its turn.
pub fn Rulings.held_for(self, invoice: Int) -> Suspicion? {
  if @last_releases.has(invoice) { @answered[invoice][0] } else { none }
}

// The suspicions that are ended by playing the release `id`.
pub fn Rulings.dismissed_by(self, id: Int, release: Release) -> List<Suspicion> {
  last = @last_releases.get(release.invoice) else return [release.dismissed]
  if id == last { @answered[release.invoice] } else { [] }
}
