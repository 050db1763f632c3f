import ./documents { Line }
import ./money { Price }

fn print(number: Str, day: Int, total: Price, supplier: Str = "Acme Ltd.") -> Fingerprint {
  line = Line { order: "PO-1", item: "B", quantity: 1, unit: :piece, price: total }
  date = Date.of(2026, 3, day) else panic("that's a day in March")
  Fingerprint(Invoice { supplier, number, date, lines: [line] }, true)
}

fn likeness_to_first(other: Fingerprint) -> Likeness? { other.likeness(print("INV-04107", 1, 100)) }

test "the same number is caught however it's keyed, and whatever its total" {
  number = each("INV-04107", "inv 4107", "INV/004107", "1NV-O41O7", "INV-04l07")
  expect likeness_to_first(print(number, 30, 55, supplier: "ACME LTD")) == :same_number
}

test "a similar number is caught if the total is the same" {
  number = each("4107", "INV-04107 COPY", "INV-04170", "INV-01407")
  expect likeness_to_first(print(number, 30, 100)) == :similar_number
  expect likeness_to_first(print(number, 30, 100.01)) is none
}

test "the same total is caught for a week, in either direction" {
  expect likeness_to_first(print("X-9", 8, 100)) == :close_date
  expect likeness_to_first(print("X-9", 9, 100)) is none
  expect print("X-9", 1, 100).likeness(print("Y-2", 8, 100)) == :close_date
  expect print("X-9", 1, 100).likeness(print("Y-2", 9, 100)) is none
}

test "next month's regular bill isn't a duplicate, and nor is another supplier's" {
  expect likeness_to_first(print("INV-04108", 30, 100)) is none
  expect likeness_to_first(print("INV-04107", 1, 100, supplier: "Apex")) is none
}

expect number_key("BILL-007") == number_key("bill 7")
expect number_key("INV-10") != number_key("INV-100")

expect parts_key("INV-l0\u{200b}42") == parts_key(" inv / 01042.")
expect parts_key("2026-0-7") != parts_key("2026-7") and parts_key("1-23") != parts_key("12-3")

type Serial = Int where 0 <= it <= 120

table Dress | text: Str {
  bare      | ""
  letters   | "DN"
  dash      | "-"
  space     | " "
  invisible | "\u{200b}"
}

// Something is put before, between and after the digits, which may have leading zeros.
data Spelling { before: Dress, zeros: Serial, between: Dress, after: Dress }

fn Spelling.of(self, serial: Serial) -> Text {
  digits = "0".repeat(@zeros % 3) + "{serial}"
  @before.text + digits.chars.list().map(c => "{c}").join(@between.text) + @after.text
}

test "two notes have the same digits just when they're spellings of one serial number" (
  first: Spelling,
  second: Spelling,
  serial: Serial,
  other: Serial,
) {
  expect have_same_digits(first.of(serial), second.of(serial))
  expect have_same_digits(first.of(serial), second.of(other)) == (serial == other)
}

expect have_same_digits("DN-\u{ff15}5", "55")
expect not have_same_digits("N-30", "N-03") and not have_same_digits("N-100", "N-10")
expect not have_same_digits("NORTH", "SOUTH") and not have_same_digits("NORTH", "N-0")
