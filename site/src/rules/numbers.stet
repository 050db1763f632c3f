// Whether two papers have the same number, or nearly, however each was keyed.
import text_search
import unicode
import ./documents { name_key }

// An invoice's or a credit note's number, as it's compared.
pub type Number { whole: Text, parts: Text }

pub fn Number.new(keyed: Str) -> Number {
  Number { whole: number_key(keyed), parts: parts_key(keyed) }
}

pub fn Number.is_same(self, other: Number) -> Bool {
  @is_same_whole(other) or @parts == other.parts
}

// This was the only comparison at first, and it still is for the invoices from that time.
pub fn Number.is_same_whole(self, other: Number) -> Bool { @whole == other.whole }

// Whether two delivery notes' numbers have digits, and the same ones apart from leading zeros.
pub fn have_same_digits(a: Str, b: Str) -> Bool {
  keys = [name_key(a), name_key(b)]
  keys.all(key => key.bytes.any(c => c.is_digit())) and digits_of(keys[0]) == digits_of(keys[1])
}

// Evens out punctuation, and some leading zeros and look-alike letters. Saved books depend on just
// which, so `parts_key` catches the others.
fn number_key(number: Str) -> Text {
  var key = "", is_after_digit = false
  for c in name_key(number).replace("o", "0").chars {
    if c == '0' and not is_after_digit { continue }
    is_after_digit = c is '0'..='9' or (is_after_digit and c is 'i' | 'l')
    key.push_char(if c is 'i' | 'l' { '1' } else { c })
  }

  key
}

// The parts between a number's spaces and punctuation, each with a dash after it. O is read as 0,
// I or L as 1, and then each part loses its leading zeros.
fn parts_key(number: Str) -> Text {
  var key = "", part = ""
  for c in "{text_search.fold(number)} ".chars {
    if unicode.is_default_ignorable(c) { continue }
    if unicode.is_word_char(c) {
      part.push_char(match c {
        'o' => '0'
        'i' | 'l' => '1'
        else => c
      })
    } else if not part.is_empty() {
      key.add("{part[part.bytes.find_where(it => it != '0') else part.size..]}-")
      part.clear()
    }
  }

  key
}

// A number's digits, which survive a dropped prefix or an added "COPY".
pub fn digits_of(number: Str) -> Text {
  var digits = ""
  for c in number.chars {
    if c is '1'..='9' or (c == '0' and not digits.is_empty()) { digits.push_char(c) }
  }

  digits
}

// They're the same, or two neighbors are swapped. One changed digit doesn't count, since that's how
// a supplier numbers a regular bill.
pub fn are_alike(a: [u8], b: [u8]) -> Bool {
  if a.is_empty() or a.size != b.size { return false }
  var at = 0
  while at < a.size and a[at] == b[at] { at += 1 }
  if at == a.size { return true }
  at + 1 < a.size and a[at] == b[at + 1] and a[at + 1] == b[at] and a[at + 2..] == b[at + 2..]
}
