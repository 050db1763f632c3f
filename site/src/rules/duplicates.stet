// Whether an invoice is probably one that has been posted before, and which ones it's like. The
// clerk's answer to that is in releases.stet.
import json { Json }
import time { Date }
import ./documents { Invoice, name_key }
import ./ledger { Posted }
import ./money { Money }
import ./numbers { Number, are_alike, digits_of }

const close_days = 7

// The strongest sign comes first.
pub table Likeness | description: Str {
  same_number      | "the same number"
  similar_number   | "the same total and nearly the same number"
  close_date       | "the same total and a date within a week"
}

// `twin` is the id of an invoice that another looks like. An invoice is only held for a twin that's
// ahead of it in the journal, but its page and its release also list those behind it.
pub data Suspicion is Json { twin: Int, likeness: Likeness }

// A clerk who has looked into a likeness has also answered for any weaker one to the same twin.
pub fn Suspicion.covers(self, other: Suspicion) -> Bool {
  @twin == other.twin and Int(@likeness) <= Int(other.likeness)
}

// What's compared. It's worked out once for each invoice, since each is compared with many.
pub type Fingerprint {
  supplier: Text,
  number: Number,
  is_held_by_parts: Bool,
  digits: Text,
  date: Date,
  total: Money,
}

// An older invoice isn't held for its number's parts, though a newer one is held for having them.
pub fn Fingerprint.new(invoice: Invoice, is_held_by_parts: Bool) -> Fingerprint {
  Fingerprint {
    supplier: name_key(invoice.supplier),
    number: Number(invoice.number),
    is_held_by_parts,
    digits: digits_of(invoice.number),
    date: invoice.date,
    total: invoice.total(),
  }
}

pub fn Fingerprint.likeness(self, other: Fingerprint) -> Likeness? {
  if @supplier != other.supplier { return none }
  is_same_number = if @is_held_by_parts {
    @number.is_same(other.number)
  } else {
    @number.is_same_whole(other.number)
  }

  if is_same_number { return :same_number }
  if @total != other.total { return none }
  if are_alike(@digits, other.digits) { return :similar_number }
  if time.days_between(@date, other.date).abs() <= close_days { return :close_date }
  none
}

// One release answers for all of these, so the clerk has to be shown them all.
pub fn twins_of(invoices: Map<Int, Posted>, id: Int) -> List<Suspicion> {
  require invoices.has(id)
  claim every twin, other in invoices {
    if twin != id and invoices[id].fingerprint.likeness(other.fingerprint) is some(likeness) {
      result.has(Suspicion { twin, likeness })
    }
  }

  suspicions(invoices, invoices[id].fingerprint).filter(suspicion => suspicion.twin != id)
}

// The earliest of the invoices that it's most like.
pub fn strongest_suspicion(invoices: Map<Int, Posted>, fingerprint: Fingerprint) -> Suspicion? {
  claim (result is none)
    == every _, other in invoices { fingerprint.likeness(other.fingerprint) is none }

  suspicions(invoices, fingerprint).min_by(suspicion => Int(suspicion.likeness))
}

fn suspicions(invoices: Map<Int, Posted>, fingerprint: Fingerprint) -> List<Suspicion> {
  claim result.is_empty()
    == every _, other in invoices { fingerprint.likeness(other.fingerprint) is none }
  claim every twin, other in invoices {
    if fingerprint.likeness(other.fingerprint) is some(likeness) {
      result.has(Suspicion { twin, likeness })
    }
  }

  var found = List<Suspicion>()
  for twin, other in invoices {
    if fingerprint.likeness(other.fingerprint) is some(likeness) {
      found.push(Suspicion { twin, likeness })
    }
  }

  found
}
