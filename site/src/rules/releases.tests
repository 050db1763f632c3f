// What must become of the clerk's answers, in generated histories in which most invoices are alike,
// and then in a few that are made by hand.
import random { Rng }
import ./books { Books }
import ./changes { Change, apply, edit_and_play }
import ./clerk { State, Step, apply_without_yes, steps_from }
import ./documents { Invoice }
import ./helpers {
  acme_invoice, boxes, due_and_held, glove_delivery, glove_line, glove_order, march, part_delivered,
  release_in_each_form, release_of,
}
import ./model
import ./money { Money }

fn any_invoice(edit rng: Rng) -> Invoice {
  line = glove_line(rng.between(1, 2), :box, 20)
  acme_invoice("A-{rng.between(1, 6)}", 1 + 6 * rng.below(3), [line])
}

// Pieces come a few at a time, so that it matters whose turn it is.
fn any_change(edit rng: Rng, journal: Journal, books: Books) -> Change {
  other = any_invoice(edit rng)
  id = rng.choice(books.standings.keys()) else return :enter(:invoice(other))
  verdict = books.standings[id].verdict
  match rng.below(12) {
    0 => :enter(:delivery(glove_delivery("DN-{journal.next_id}", 1, 20)))
    1 => :pay([id], march(20))
    2 => :remove(id)
    3..=4 => :correct(id, :invoice(Invoice { ..verdict.invoice, date: other.date }))
    5 => :correct(id, :invoice(Invoice { ..verdict.invoice, lines: other.lines }))
    6 => :correct(id, :invoice(other))
    else => {
      held = rng.choice(books.standings.keys().filter(it => suspicion_of(books, it) is not none))
      release = Release.of(books.ledger, held else id)
      if release is some(it) and rng.chance(0.7) {
        :enter(:release(it))
      } else {
        :enter(:invoice(other))
      }
    }
  }
}

fn history_of_twins(seed: Int) -> List<Step> {
  var rng = random.new(seed)
  opening = Journal { ..Journal.empty(), orders: [glove_order()] }
  steps_from(
    opening,
    45,
    (journal, books) => any_change(edit rng, journal, books),
    apply_without_yes,
  )
}

fn suspicion_of(books: Books, id: Int) -> Suspicion? { books.standings.get(id)?.verdict.suspicion }

// The clerk released `invoice` while `shown` was listed on its page.
data Answer { invoice: Int, shown: Suspicion }

fn Answer.covers(self, id: Int, suspicion: Suspicion) -> Bool {
  (@invoice, @shown.twin) == (id, suspicion.twin)
    and Int(@shown.likeness) <= Int(suspicion.likeness)
}

// An answer is about both invoices, unless the other is being held for just this one.
fn answers_given(books: Books, change: Change) -> List<Answer> {
  :enter(:release(release)) = change else return []
  var answers = List<Answer>()
  for shown in twins_of(books.ledger.invoices, release.invoice) {
    answers.push(Answer { invoice: release.invoice, shown })
    if suspicion_of(books, shown.twin)?.twin == release.invoice { continue }
    answers.push(Answer {
      invoice: shown.twin,
      shown: Suspicion { ..shown, twin: release.invoice },
    })
  }

  answers
}

// Payments would turn some of the harm into a refusal.
fn without_payments(journal: Journal, change: Change) -> Books {
  edit_and_play(Journal { ..journal, payments: [] }, change).1
}

test "correcting or removing one invoice never undoes an answer about two others" (seed: Int) {
  var answers = List<Answer>()
  for step in history_of_twins(seed) {
    before = step.before.books
    answers += answers_given(before, step.change)
    expect step.refusal is none or step.change is :correct(_, _) | :remove(_)
    (:correct(changed, _) | :remove(changed)) = step.change else continue
    for after in [without_payments(step.before.journal, step.change), step.after.books] {
      for id, _ in before.standings {
        if id == changed or suspicion_of(before, id) is not none { continue }
        now = suspicion_of(after, id) else continue
        expect now.twin == changed or not answers.any(it => it.covers(id, now))
      }
    }
  }
}

fn holds_and_payables(books: Books) -> (List<Bool>, List<Money>) {
  verdicts = books.standings.map((_, it) => it.verdict)
  (verdicts.map(it => it.suspicion is none), verdicts.map(it => it.payable()))
}

test "a new date that leaves the same duplicates held is accepted, and moves no money" (seed: Int) {
  var rng = random.new(seed)
  for step in history_of_twins(seed) {
    State { journal, books } = step.before
    id = rng.choice(books.standings.keys()) else continue
    dated = Invoice { ..books.standings[id].verdict.invoice, date: march(rng.between(1, 31)) }
    (change, before) = (Change.correct(id, :invoice(dated)), holds_and_payables(books))
    if holds_and_payables(without_payments(journal, change)).0 != before.0 { continue }
    var changed = copy journal
    apply(edit changed, change)
    expect holds_and_payables(Books.of(changed)) == before
  }
}

test "the model agrees, and a release frees its own invoice and no other" (seed: Int) {
  for step in history_of_twins(seed) {
    expected = model.after(step.before.journal, step.change)
    expect (expected is none) == (step.refusal is not none)
    if expected is none { continue }

    State { journal, books } = step.after
    expect journal == expected and journal.events.keys() == expected?.events.keys()
    expect books.standings.map((_, it) => (it.verdict.suspicion, it.verdict.payable().units))
      == model.outcomes(journal)?.map(it => (it.suspicion, it.lines.sum(line => line.payable)))
    :enter(:release(release)) = step.change else continue
    for id, was in step.before.books.standings {
      expect suspicion_of(books, id)
        == if id == release.invoice { none } else { was.verdict.suspicion }
    }
  }
}

// A-3 has been released for its likeness to A-1, and A-2 is like neither.
fn with_third_released() -> Journal {
  var journal = Journal.empty()
  for (number, day) in [("A-1", 1), ("A-2", 30), ("A-3", 1)] {
    apply(edit journal, :enter(boxes(number, day, 1)))
  }

  apply(edit journal, :enter(:release(release_of(journal, 3))))
  journal
}

test "an answer that was given on the earlier invoice's page stands for the later one too" {
  var journal = with_third_released()
  apply(edit journal, :correct(2, boxes("A-2", 1, 1)))
  apply(edit journal, :enter(:release(release_of(journal, 2))))
  apply(edit journal, :remove(1))
  expect suspicion_of(Books.of(journal), 3) is none
}

test "a stronger likeness holds a released invoice, and only its own release ends that" {
  var journal = with_third_released()
  apply(edit journal, :correct(2, boxes("A-3", 1, 1)))
  apply(edit journal, :enter(:release(release_of(journal, 2))))
  expect suspicion_of(Books.of(journal), 3) == Suspicion { twin: 2, likeness: :same_number }
  apply(edit journal, :enter(:release(release_of(journal, 3))))
  expect suspicion_of(Books.of(journal), 3) is none
}

test "a release that a backup has ahead of its invoice releases nothing" {
  var journal = with_third_released()
  journal.events = Map.of([4, 2, 3], id => (id, journal.events[id]))
  expect Books.of(journal).standings[3].verdict.reasons() == [:no_order]
}

test "a released invoice is held again if it's corrected to its twin's number" {
  var journal = part_delivered()
  apply(edit journal, :enter(boxes("A-2", 4, 7)))
  release_in_each_form(edit journal, 3, Suspicion { twin: 2, likeness: :close_date })
  expect Books.of(journal).standings[3].verdict.suspicion is none
  apply(edit journal, :correct(3, boxes("A-1", 4, 7)))
  expect Books.of(journal).standings[3].verdict.suspicion is not none
}

test "a released invoice stays released when a correction sends it to the back" {
  var journal = part_delivered()
  apply(edit journal, :correct(2, boxes("A-1", 3, 1)))
  apply(edit journal, :enter(boxes("A-1", 4, 1)))
  release_in_each_form(edit journal, 3, Suspicion { twin: 2, likeness: :same_number })
  apply(edit journal, :enter(boxes("A-2", 20, 3)))
  apply(edit journal, :pay([2, 3, 5], march(21)))
  apply(edit journal, :correct(3, boxes("A-1", 4, 2)))
  expect Books.of(journal).standings[3].verdict.reasons() == [:undelivered]
  expect due_and_held(journal) == (0, 20)
}
