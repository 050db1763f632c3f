expect number_key("BILL-007") == number_key("bill 7")
expect number_key("INV-10") != number_key("INV-100")

expect parts_key("INV-l0\u{200b}42") == parts_key(" inv / 01042.")
expect parts_key("2026-0-7") != parts_key("2026-7") and parts_key("1-23") != parts_key("12-3")

type Serial = Int where 0 <= it <= 120

table Dress | text: Str {
  bare      | ""
  letters   | "DN"
  dash      | "-"
  space     | " "
  invisible | "\u{200b}"
}

// Something is put before, between and after the digits, which may have leading zeros.
data Spelling { before: Dress, zeros: Serial, between: Dress, after: Dress }

fn Spelling.of(self, serial: Serial) -> Text {
  digits = "0".repeat(@zeros % 3) + "{serial}"
  @before.text + digits.chars.list().map(c => "{c}").join(@between.text) + @after.text
}

test "two notes have the same digits just when they're spellings of one serial number" (
  first: Spelling,
  second: Spelling,
  serial: Serial,
  other: Serial,
) {
  expect have_same_digits(first.of(serial), second.of(serial))
  expect have_same_digits(first.of(serial), second.of(other)) == (serial == other)
}

expect have_same_digits("DN-\u{ff15}5", "55")
expect not have_same_digits("N-30", "N-03") and not have_same_digits("N-100", "N-10")
expect not have_same_digits("NORTH", "SOUTH") and not have_same_digits("NORTH", "N-0")
