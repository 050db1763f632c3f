// A credit note as it's being typed.
import time { Date }
import ./documents {
  CreditAmount, CreditLine, CreditNote, Invoice, Pieces, Portion, Unit, name_key,
}
import ./money { amount_text, dollars, read_count, read_money }
import ./refusal { Slip }

// `quantity` is in `unit`, and is left blank if only the price is lowered.
pub data CreditRow { quantity: Text = "", unit: Unit, amount: Text = "", is_return: Bool = false }

// `total` is the one printed on the paper. `rows` has one for each of the invoice's lines.
pub data CreditForm { number: Text = "", date: Date?, total: Text = "", rows: List<CreditRow> }

pub fn CreditForm.blank(invoice: Invoice, today: Date) -> CreditForm {
  CreditForm { date: today, rows: invoice.lines.map(line => CreditRow { unit: line.unit }) }
}

pub fn CreditForm.of(note: CreditNote, invoice: Invoice) -> CreditForm {
  var form = CreditForm.blank(invoice, note.date)
  form.number = note.number
  form.total = amount_text(note.total())
  for line in note.lines {
    edit row = form.rows[line.position]
    row.amount = amount_text(line.amount)
    portion = line.portion else continue
    row.quantity = portion.quantity.with_commas()
    row.unit = portion.unit
    row.is_return = portion.went_back
  }

  form
}

// The rows that were left blank aren't credited.
pub fn CreditForm.lines(self) -> List<CreditLine> {
  var lines = List<CreditLine>()
  for position, row in @rows {
    if row.quantity.is_blank() and row.amount.is_blank() and not row.is_return { continue }
    lines.push(read_row(row, position))
  }

  lines
}

pub fn CreditForm.note(self, invoice: Int) -> CreditNote {
  claim if succeeds {
    read_money(@total)?.units == result.lines.sum(line => line.amount.units)
  }

  if name_key(@number).is_empty() { fail Slip { message: "Enter the credit note’s number." } }
  date = @date else fail Slip { message: "Enter the credit note’s date." }
  printed = read_money(@total)
    else fail Slip { message: "Enter the total that’s printed on the credit note, such as 20.00." }
  note = CreditNote { invoice, number: @number.trim(), date, lines: @lines() }
  if note.lines.is_empty() {
    fail Slip { message: "Enter an amount for at least one line." }
  }

  if note.total() != printed {
    fail Slip {
      message: "The amounts come to {dollars(note.total())}, and the printed total is {dollars(printed)}.",
    }
  }

  note
}

fn read_row(row: CreditRow, position: Size) -> CreditLine {
  if row.is_return and row.quantity.is_blank() {
    fail Slip { message: "Line {position + 1} is ticked, so it needs the quantity that went back." }
  }

  amount = read_amount(row.amount)
    else fail Slip { message: "Line {position + 1} needs an amount above zero, such as 20.00." }
  if row.quantity.is_blank() { return CreditLine { position, amount } }
  portion = read_portion(row)
    else fail Slip { message: "Line {position + 1} needs a whole quantity above zero, or none." }
  CreditLine { position, amount, portion }
}

fn read_amount(typed: Str) -> CreditAmount? { CreditAmount.of(try read_money(typed)) }

fn read_portion(row: CreditRow) -> Portion? {
  quantity = try Pieces.of(try read_count(row.quantity))
  if quantity == 0 {
    none
  } else {
    Portion { quantity, unit: row.unit, went_back: row.is_return }
  }
}
