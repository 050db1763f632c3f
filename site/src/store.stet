// The saved journal and draft, and the only code that changes them. Every change can be undone.
import json
import locale
import storage
import time { Date }
import extra/undo { History }
import ./rules/books { Books }
import ./rules/changes { Change, apply }
import ./rules/draft { Draft }
import ./rules/journal { Journal, Payment }
import ./rules/question { Yeses }
import ./rules/runs { Run }
import ./rules/trial { posting }
import ./sample

// `deed` says what led to this state, in words that can follow "Undid".
data Snapshot { journal: Frozen<Journal>, draft: Draft, deed: Text }

pub var opened_on = today()
var history = History<Snapshot>.new(max_steps: 200)
var last_deed = ""
var is_typing = false

// Undo would erase another tab's work, so the history ends when that tab saves.
live saved = storage.slot(
  "journal",
  sample.journal(@opened_on),
  from_text: read_journal,
  area: :unsent,  // This outlasts a crash, in which a lost payment could be made again.
  on.outside_change: @history.clear(),
)

live saved_draft =
  storage.slot("draft", sample.short_delivery(@opened_on), on.outside_change: @history.clear())

pub live journal = @saved.value
pub live draft = @saved_draft.value
pub live books = Books.of(@journal) catch _ { panic("only a journal that stands is ever loaded") }
pub live is_unreadable = @saved.is_unreadable
pub live is_unsaved = @saved.has_failed
pub live can_undo = @history.can_undo()
pub live can_redo = @history.can_redo()

// The steps that only change the draft all share one copy of the journal.
live shared_journal = Frozen.of(@journal)

pub fn today() -> Date { locale.local_date(Clock.now()) else time.date(Clock.now()) }

pub fn blank_draft() -> Draft { Draft { date: today() } }

// Gives none for text that isn't a journal, and for a journal that breaks a rule.
pub fn read_journal(text: Str) -> Journal? {
  found = try json.try_decode<Journal>(text)
  _ = Books.of(found) catch _ { return none }
  found
}

// The text of books that couldn't be read. The slot moves it aside when it's first saved over.
pub fn unreadable_text() -> Text? {
  Storage.get(:unsent, if @is_unreadable { "journal" } else { "journal.unread" })
}

// The run that paying these invoices would record.
pub fn run_for(invoices: [Int]) -> Run { Run(@books, invoices, @journal.next_id, @opened_on) }

// Fails with a Refusal if the books won't take the change.
pub fn commit(change: Change, deed: Str, yeses: Yeses = Yeses {}) {
  before = snapshot()
  @saved.change(it => apply(edit it, change, yeses: yeses))
  record(before, deed)
}

pub fn post(finished: Draft) {
  require finished.problem() is none

  commit(posting(@journal, finished, today()), "posting {finished.number}")
  @saved_draft.set(blank_draft())
}

pub fn replace_all(next_journal: Journal, next_draft: Draft, deed: Str) {
  record(snapshot(), deed)
  @saved.set(next_journal)
  @saved_draft.set(next_draft)
}

pub fn set_draft(next: Draft, deed: Str) {
  if next == @draft { return }
  record(snapshot(), deed)
  @saved_draft.set(next)
}

pub fn change_lines(make_change: fn(edit Draft)) {
  var next = copy @draft
  make_change(edit next)
  set_draft(next, "keying a line")
}

// A run of typing above the grid is one step.
pub fn type_in_header(next: Draft) {
  if not @is_typing { record(snapshot(), "typing") }
  @is_typing = true
  @saved_draft.set(next)
}

pub type Direction = undo | redo

// Returns the deed that was undone or redone, if there was one.
pub fn retrace(direction: Direction) -> Text? {
  now = snapshot()
  state = try step(edit @history, now, direction)
  deed = if direction == :undo { now.deed } else { state.deed }
  restore(state)
  deed
}

// The payments and deductions that are now recorded, and would no longer be.
pub fn payments_lost_by(direction: Direction) -> List<Payment> {
  var steps = copy @history
  kept = Set.of((step(edit steps, snapshot(), direction) else return []).journal.payments)
  @journal.payments.filter(payment => not kept.has(payment))
}

fn step(edit steps: History<Snapshot>, take state: Snapshot, direction: Direction) -> Snapshot? {
  has_moved = if direction == :undo { steps.undo(edit state) } else { steps.redo(edit state) }
  if has_moved { state } else { none }
}

fn snapshot() -> Snapshot {
  Snapshot { journal: @shared_journal, draft: @draft, deed: @last_deed }
}

fn record(before: Snapshot, deed: Str) {
  @history.record(before)
  @last_deed = deed
  @is_typing = false
}

fn restore(state: Snapshot) {
  if not state.journal.is_identical(@journal) { @saved.set(state.journal.value) }
  @saved_draft.set(state.draft)
  @last_deed = state.deed
  @is_typing = false
}
