// What an invoice's credit notes take off each of its lines, and the pieces that they return.
import ./documents { BoxSize, CreditLine, CreditNote, Invoice, Item }
import ./money { Money }

pub data Credit { pieces: Int = 0, amount: Money = 0 } where pieces >= 0 and amount >= 0

// `credits` are the lines of all the credit notes on one invoice.
pub fn Credit.on(credits: [CreditLine], position: Size, box_size: BoxSize) -> Credit {
  claim result.amount.units == cents_credited(credits, position)
  claim result.pieces == pieces_credited(credits, position, box_size)

  var credit = Credit {}
  for line in credits {
    if line.position != position { continue }
    credit.pieces += line.pieces(box_size)
    credit.amount += line.amount
  }

  credit
}

pub spec fn cents_credited(credits: [CreditLine], position: Int) -> Int {
  credits.sum(line => if line.position == position { line.amount.units } else { 0 })
}

pub spec fn pieces_credited(credits: [CreditLine], position: Int, box_size: Int) -> Int {
  credits.sum(line => match line.portion {
    some(it) if line.position == position =>
      it.quantity * (if it.unit == :box { box_size } else { 1 })
    else => 0
  })
}

// The pieces of one order's item that a credit note on this invoice returns.
pub fn count_returned(note: CreditNote, invoice: Invoice, order: Str, item: Item) -> Size {
  claim result == pieces_returned(note, invoice, order, item)

  var count: Size = 0
  for line in note.lines {
    if not line.is_return() { continue }
    billed = invoice.lines[line.position]
    if billed.order == order and billed.item == item.code { count += line.pieces(item.box_size) }
  }

  count
}

pub spec fn pieces_returned(note: CreditNote, invoice: Invoice?, order: Str, item: Item?) -> Int {
  opaque

  claim if item is none or not note.has_return() { result == 0 }
  claim if invoice is some(it) and not it.lines.any(line => line.order == order) { result == 0 }

  note.lines.sum(line => match (line.portion, invoice?.lines.get(line.position), item) {
    (some(it), some(billed), some(ordered))
      if it.went_back and billed.order == order and billed.item == ordered.code =>
        it.quantity * (if it.unit == :box { ordered.box_size } else { 1 })
    else => 0
  })
}
