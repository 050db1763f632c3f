// Whether an invoice, a credit note or a delivery note is probably one that has been entered
// before.
import text_search
import time { Date }
import unicode
import ./documents { CreditNote, Invoice, name_key }
import ./money { Money }

const close_days = 7

// The strongest sign comes first.
pub table Likeness | description: Str {
  same_number      | "the same number"
  similar_number   | "the same total and nearly the same number"
  close_date       | "the same total and a date within a week"
}

// What's compared. It's worked out once for each invoice, since each is compared with many.
pub type Fingerprint {
  supplier: Text,
  number: Text,
  parts: Text,
  is_held_by_parts: Bool,
  digits: Text,
  date: Date,
  total: Money,
}

// An older invoice isn't held for its number's parts, though a newer one is held for having them.
pub fn Fingerprint.new(invoice: Invoice, is_held_by_parts: Bool) -> Fingerprint {
  Fingerprint {
    supplier: name_key(invoice.supplier),
    number: number_key(invoice.number),
    parts: parts_key(invoice.number),
    is_held_by_parts,
    digits: digits_of(invoice.number),
    date: invoice.date,
    total: invoice.total(),
  }
}

// A credit note's number is judged as a new invoice's is.
pub fn Fingerprint.of_credit(supplier: Str, note: CreditNote) -> Fingerprint {
  Fingerprint(Invoice { supplier, number: note.number, date: note.date, lines: [] }, true)
}

pub fn Fingerprint.likeness(self, other: Fingerprint) -> Likeness? {
  if @supplier != other.supplier { return none }
  if @number == other.number { return :same_number }
  if @is_held_by_parts and @parts == other.parts { return :same_number }
  if @total != other.total { return none }
  if are_alike(@digits, other.digits) { return :similar_number }
  if time.days_between(@date, other.date).abs() <= close_days { return :close_date }
  none
}

// Whether two delivery notes' numbers have digits, and the same ones apart from leading zeros.
pub fn have_same_digits(a: Str, b: Str) -> Bool {
  keys = [name_key(a), name_key(b)]
  keys.all(key => key.bytes.any(c => c.is_digit())) and digits_of(keys[0]) == digits_of(keys[1])
}

// Evens out punctuation, and some leading zeros and look-alike letters. Saved books depend on just
// which, so `parts_key` catches the others.
fn number_key(number: Str) -> Text {
  var key = "", is_after_digit = false
  for c in name_key(number).replace("o", "0").chars {
    if c == '0' and not is_after_digit { continue }
    is_after_digit = c is '0'..='9' or (is_after_digit and c is 'i' | 'l')
    key.push_char(if c is 'i' | 'l' { '1' } else { c })
  }

  key
}

// The parts between a number's spaces and punctuation, each with a dash after it. O is read as 0,
// I or L as 1, and then each part loses its leading zeros.
fn parts_key(number: Str) -> Text {
  var key = "", part = ""
  for c in "{text_search.fold(number)} ".chars {
    if unicode.is_default_ignorable(c) { continue }
    if unicode.is_word_char(c) {
      part.push_char(match c {
        'o' => '0'
        'i' | 'l' => '1'
        else => c
      })
    } else if not part.is_empty() {
      key.add("{part[part.bytes.find_where(it => it != '0') else part.size..]}-")
      part.clear()
    }
  }

  key
}

// A number's digits, which survive a dropped prefix or an added "COPY".
fn digits_of(number: Str) -> Text {
  var digits = ""
  for c in number.chars {
    if c is '1'..='9' or (c == '0' and not digits.is_empty()) { digits.push_char(c) }
  }

  digits
}

// They're the same, or two neighbors are swapped. One changed digit doesn't count, since that's how
// a supplier numbers a regular bill.
fn are_alike(a: [u8], b: [u8]) -> Bool {
  if a.is_empty() or a.size != b.size { return false }
  var at = 0
  while at < a.size and a[at] == b[at] { at += 1 }
  if at == a.size { return true }
  at + 1 < a.size and a[at] == b[at + 1] and a[at + 1] == b[at] and a[at + 2..] == b[at + 2..]
}
