import ./helpers { acme_invoice, glove_line, march }

data Taken { amount: CreditAmount, portion: Portion? }
data Billed { unit: Unit, taken: Taken? }

test "any credit note that's opened and saved stays as it was" (billed: List<Billed>) {
  var lines = List<CreditLine>()
  for position, it in billed {
    Taken { amount, portion } = it.taken else continue
    lines.push(CreditLine { position, amount, portion })
  }

  if lines.is_empty() { return }
  invoice = acme_invoice("A-1", 3, billed.map(it => glove_line(1, it.unit, 20)))
  note = CreditNote { invoice: 4, number: "CN-1", date: march(9), lines }
  expect CreditForm.of(note, invoice).note(4) == note
}

// The first of its two rows is blank.
fn typed(quantity: Str, amount: Str, total: Str = "20") -> CreditForm {
  rows: List<CreditRow> = [CreditRow { unit: :box }, CreditRow { quantity, unit: :box, amount }]
  CreditForm { number: "CN-1", date: march(9), total, rows }
}

test "a row needs an amount above zero, even if it has a quantity" {
  form = typed("2", each("", "0", "-20", "20.001", "12,50", "90000000000000000"))
  expect form.note(4) fails Slip { message: "Line 2 needs an amount above zero, such as 20.00." }
}

test "a quantity that can't be read is never taken for none" {
  form = typed(each("0", "two", "1.5", "-1"), "20")
  expect form.note(4) fails Slip { message: "Line 2 needs a whole quantity above zero, or none." }
}

test "a credit note needs a number, a date, a line and its printed total" {
  good = typed("2", "20")
  expect good.note(4) succeeds
  bad = each(
    CreditForm { ..good, number: " - " },
    CreditForm { ..good, date: none },
    typed("", "", total: "0"),
    typed("2", "20", total: each("", "19.99", "20.01")),
  )
  expect bad.note(4) fails Slip { .. }
}

test "a tick needs a quantity, even on a row that's otherwise blank" {
  var form = typed(each("", " "), each("", "20"))
  form.rows[1].is_return = true
  expect form.note(4) fails Slip {
    message: "Line 2 is ticked, so it needs the quantity that went back.",
  }
}
