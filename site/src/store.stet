// The saved journal, and the books that follow from it.
import json
import locale
import storage
import time { Date }
import ./rules/books { Books }
import ./rules/journal { Journal }
import ./sample

var opened_on = today()

live saved = storage.slot("journal", sample.journal(@opened_on), from_text: read_journal)

pub live journal = @saved.value
pub live books = Books.of(@journal) catch _ { panic("only a journal that stands is ever loaded") }

pub fn today() -> Date { locale.local_date(Clock.now()) else time.date(Clock.now()) }

// Gives none for text that isn't a journal, and for a journal that breaks a rule.
pub fn read_journal(text: Str) -> Journal? {
  found = try json.try_decode<Journal>(text)
  _ = Books.of(found) catch _ { return none }
  found
}
