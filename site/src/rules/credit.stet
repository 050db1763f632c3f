// What an invoice's credit notes take off each of its lines.
import ./documents { BoxSize, CreditLine }
import ./money { Money }

pub data Credit { pieces: Int = 0, amount: Money = 0 } where pieces >= 0 and amount >= 0

// `credits` are the lines of all the credit notes on one invoice.
pub fn Credit.on(credits: [CreditLine], position: Size, box_size: BoxSize) -> Credit {
  claim result.amount.units == cents_credited(credits, position)
  claim result.pieces == pieces_credited(credits, position, box_size)

  var credit = Credit {}
  for line in credits {
    if line.position != position { continue }
    credit.pieces += line.pieces(box_size)
    credit.amount += line.amount
  }

  credit
}

pub spec fn cents_credited(credits: [CreditLine], position: Int) -> Int {
  credits.sum(line => if line.position == position { line.amount.units } else { 0 })
}

pub spec fn pieces_credited(credits: [CreditLine], position: Int, box_size: Int) -> Int {
  credits.sum(line => match line.portion {
    some(it) if line.position == position =>
      it.quantity * (if it.unit == :box { box_size } else { 1 })
    else => 0
  })
}
