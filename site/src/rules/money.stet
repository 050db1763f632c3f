// Amounts, prices and percentages, and how they're typed and shown.

pub type Money = Decimal(2)
pub type Hundredths = Decimal(2)
pub type TenThousandths = Decimal(4)

// A price has four places, since one piece from a box often costs a fraction of a cent.
pub type Price = TenThousandths where 0 <= it <= 1_000_000
pub type Percent = Hundredths where 0 <= it <= 100

pub fn dollars(amount: Money) -> Text {
  sign = if amount < 0 { "−" } else { "" }
  "{sign}${amount_text(amount.abs())}"
}

// An amount as it's keyed in a field, which has no dollar sign.
pub fn amount_text(amount: Money) -> Text {
  require amount >= 0

  "{(amount.units / 100).with_commas()}.{(amount.units % 100).zero_pad(2)}"
}

// Shows two places, and the other two only where they're needed.
pub fn price_text(price: Price) -> Text {
  places = (price.units % 10_000).zero_pad(4)
  "{(price.units / 10_000).with_commas()}.{places[..2]}{without_end_zeros(places[2..])}"
}

pub fn percent_text(percent: Hundredths) -> Text {
  places = without_end_zeros((percent.units % 100).zero_pad(2))
  whole = (percent.units / 100).with_commas()
  if places.is_empty() { "{whole}%" } else { "{whole}.{places}%" }
}

fn without_end_zeros(digits: Str) -> Str {
  var rest = digits
  while rest.strip_suffix("0") is some(shorter) { rest = shorter }
  rest
}

pub fn read_money(typed: Str) -> Money? { Money.read(try plain_digits(typed)) }

pub fn read_price(typed: Str) -> Price? {
  Price.of(try TenThousandths.read(try plain_digits(typed)))
}

pub fn read_percent(typed: Str) -> Percent? {
  number = typed.trim().strip_suffix("%") else typed
  Percent.of(try Hundredths.read(try plain_digits(number)))
}

pub fn read_count(typed: Str) -> Int? { (try plain_digits(typed)).to_int() }

// Takes away a dollar sign and the commas between thousands. Any other comma is refused, or else
// "12,50" would be read as a hundred times what was meant.
fn plain_digits(typed: Str) -> Text? {
  number = (typed.trim().strip_prefix("$") else typed).trim()
  (whole, places) = number.cut('.')
  groups = whole.split(',').list()
  if not groups.all(group => group.bytes.all(c => c.is_digit())) { return none }
  if groups.size > 1 and not are_thousands(groups) { return none }

  digits = groups.join("")
  match places {
    some("") => digits
    some(after) => "{if digits.is_empty() { "0" } else { digits }}.{after}"
    none => digits
  }
}

fn are_thousands(groups: [Str]) -> Bool {
  first = groups[0]
  1 <= first.size <= 3 and not first.starts_with("0") and groups[1..].all(group => group.size == 3)
}
