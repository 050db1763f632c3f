// Whether a date is the one that was keyed. A browser mends a date that can't be, as it makes a
// 13th month the 12th, and says nothing.
import time { Date }

// Whether this text is some of the date's parts, each one whole, in any order and with any marks
// between them. The order of the parts depends on the browser's language.
pub fn is_keyed_as(date: Date, typed: Str) -> Bool {
  is_made_of(typed, [date.month, date.day, date.year])
}

// Each part may be used once, with or without a leading zero.
fn is_made_of(typed: [u8], parts: [Int]) -> Bool {
  rest = typed[typed.find_where(c => c.is_digit()) else return true..]
  for at, part in parts {
    for digits in ["{part}", part.zero_pad(2)] {
      after = rest.strip_prefix(digits) else continue
      if is_made_of(after, parts[..at] + parts[at + 1..]) { return true }
    }
  }

  false
}
