// An order's figures, as they look from one invoice. `viewer` is that invoice's id, if there is
// one.
import ./account { Account }
import ./charge { Charge }
import ./money { Money }
import ./stock { Lot }

// What has become of some delivered pieces. The four add up to what was received.
pub data Usage { others: Int, own: Int, unbilled: Int, rejected_or_returned: Int }

pub fn usage_of(lots: [Lot], viewer: Int?) -> Usage {
  drawn = lots.flat_map(lot => lot.draws)
  Usage {
    others: drawn.sum(draw => if draw.source.invoice == viewer { 0 } else { draw.pieces }),
    own: drawn.sum(draw => if draw.source.invoice == viewer { draw.pieces } else { 0 }),
    unbilled: lots.sum(lot => lot.unbilled()),
    rejected_or_returned: lots.sum(lot => lot.rejected + lot.returned),
  }
}

// The pieces of an item that are on the viewer, whether they're payable or held.
pub fn billed_by(account: Account, place: Size, viewer: Int?) -> Int {
  own = account.charges.filter(charge => charge.place == place and charge.source.invoice == viewer)
  own.sum(charge => charge.terms.pieces())
}

// The pieces that each invoice has drawn from a lot, by the invoice's id.
pub fn draws_by_invoice(lot: Lot) -> Map<Int, Int> {
  var pieces = Map<Int, Int>()
  for draw in lot.draws { pieces.get_or_insert(draw.source.invoice, 0) += draw.pieces }
  pieces
}

// The cash tolerance that each invoice has used, by the invoice's id.
pub fn overcharges_by_invoice(charges: [Charge]) -> Map<Int, Money> {
  var used = Map<Int, Money>()
  for charge in charges {
    if charge.overcharge() > 0 {
      used.get_or_insert(charge.source.invoice, 0) += charge.overcharge()
    }
  }

  used
}
