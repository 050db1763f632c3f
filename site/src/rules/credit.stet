// What an invoice's credit notes take off each of its lines, the pieces that they return, and what
// they may not do to a line. crediting.stet applies them to the ledger.
import ./documents { BoxSize, CreditLine, CreditNote, Invoice, Item, Line }
import ./money { Money }
import ./refusal { Refusal }

pub data Credit { pieces: Int = 0, amount: Money = 0 } where pieces >= 0 and amount >= 0

// `credits` are the lines of all the credit notes on one invoice.
pub fn Credit.on(credits: [CreditLine], position: Size, box_size: BoxSize) -> Credit {
  claim result.amount.units == cents_credited(credits, position)
  claim result.pieces == pieces_credited(credits, position, box_size)

  var credit = Credit {}
  for line in credits {
    if line.position != position { continue }
    credit.pieces += line.pieces(box_size)
    credit.amount += line.amount
  }

  credit
}

// The money by itself, which needs no size of box.
pub fn amount_credited(credits: [CreditLine], position: Size) -> Money {
  claim result.units == cents_credited(credits, position)

  credits.sum(line => if line.position == position { line.amount } else { 0 })
}

// The pieces of one order's item that a credit note on this invoice returns.
pub fn count_returned(note: CreditNote, invoice: Invoice, order: Str, item: Item) -> Size {
  claim result == pieces_returned(note, invoice, order, item)

  var count: Size = 0
  for line in note.lines {
    if not line.is_return() { continue }
    billed = invoice.lines[line.position]
    if billed.order == order and billed.item == item.code { count += line.pieces(item.box_size) }
  }

  count
}

// Refuses the line `credited` of the credit note `note`, if its invoice's line can't bear it.
// `credits` are all the invoice's, with that one. `box_size` is none if the line is on no order.
pub fn check_credit(
  invoice: Invoice,
  note: Str,
  credited: CreditLine,
  credits: [CreditLine],
  box_size: BoxSize?,
) {
  position = credited.position
  line = invoice.lines[position]
  if box_size is none and credited.is_return() {
    fail Refusal.returned_without_order(note, line.item, line.order)
  }

  if box_size is none and credited.portion is some(portion) and portion.unit != line.unit {
    fail Refusal.credited_without_order(note, line.item, line.order)
  }

  if is_over_quantity(line, position, credits, box_size) {
    fail Refusal.too_many_credited(invoice.number, position + 1)
  }

  amount = amount_credited(credits, position)
  if amount > line.amount() {
    fail Refusal.too_much_credited(invoice.number, position + 1, amount, line.amount())
  }
}

fn is_over_quantity(line: Line, position: Size, credits: [CreditLine], box_size: BoxSize?) -> Bool {
  if box_size is some(size) {
    billed = if line.unit == :box { line.quantity * size } else { line.quantity }
    return Credit.on(credits, position, size).pieces > billed
  }

  // A line that's on no order is only credited in its own unit, so the quantities add up as keyed.
  quantity =
    credits.sum(it => if it.position == position { it.portion?.quantity else 0 } else { 0 })
  quantity > line.quantity
}

pub spec fn cents_credited(credits: [CreditLine], position: Int) -> Int {
  credits.sum(line => if line.position == position { line.amount.units } else { 0 })
}

pub spec fn pieces_credited(credits: [CreditLine], position: Int, box_size: Int) -> Int {
  credits.sum(line => match line.portion {
    some(it) if line.position == position =>
      it.quantity * (if it.unit == :box { box_size } else { 1 })
    else => 0
  })
}

pub spec fn pieces_returned(note: CreditNote, invoice: Invoice?, order: Str, item: Item?) -> Int {
  opaque

  claim if item is none or not note.has_return() { result == 0 }
  claim if invoice is some(it) and not it.lines.any(line => line.order == order) { result == 0 }

  note.lines.sum(line => match (line.portion, invoice?.lines.get(line.position), item) {
    (some(it), some(billed), some(ordered))
      if it.went_back and billed.order == order and billed.item == ordered.code =>
        it.quantity * (if it.unit == :box { ordered.box_size } else { 1 })
    else => 0
  })
}
