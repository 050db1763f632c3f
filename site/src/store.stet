// The saved journal and draft, and the only code that changes them.
import json
import locale
import storage
import time { Date }
import ./rules/books { Books }
import ./rules/changes { Change, apply }
import ./rules/draft { Draft }
import ./rules/journal { Journal }
import ./rules/trial { posting }
import ./sample

pub var opened_on = today()

live saved = storage.slot("journal", sample.journal(@opened_on), from_text: read_journal)
live saved_draft = storage.slot("draft", sample.short_delivery(@opened_on))

pub live draft = @saved_draft.value
pub live journal = @saved.value
pub live books = Books.of(@journal) catch _ { panic("only a journal that stands is ever loaded") }

pub fn today() -> Date { locale.local_date(Clock.now()) else time.date(Clock.now()) }

// Gives none for text that isn't a journal, and for a journal that breaks a rule.
pub fn read_journal(text: Str) -> Journal? {
  found = try json.try_decode<Journal>(text)
  _ = Books.of(found) catch _ { return none }
  found
}

// Fails with a Refusal if the books won't take the change.
pub fn commit(change: Change) { @saved.change(it => apply(edit it, change)) }

pub fn set_draft(next: Draft) { @saved_draft.set(next) }

pub fn change_draft(make_change: fn(edit Draft)) {
  var next = copy @draft
  make_change(edit next)
  set_draft(next)
}

pub fn blank_draft() -> Draft { Draft { date: today() } }

pub fn post(finished: Draft) {
  require finished.problem() is none

  commit(posting(@journal, finished, today()))
  set_draft(blank_draft())
}
