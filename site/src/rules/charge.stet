// One invoice line set against one line of an order, and the arithmetic of its price.
import ./credit { Credit, cents_credited, pieces_credited }
import ./documents { CreditLine, Item, Line, Pieces }
import ./money { Hundredths, Money, Percent }
import ./stock { Source }

// A hundred percent, in the hundredths of a percent that a `Percent` counts.
const whole = 10_000

// What an invoice line asks for, and what the order says about that item.
pub data Terms { line: Line, item: Item, percent: Percent, credit: Credit = Credit {} }
  where credit.pieces <= line.quantity * item.pieces_in(line.unit)
    and credit.amount <= line.amount()

// A credited line is matched as if it billed only the pieces and the amount that are left.
pub fn Terms.pieces(self) -> Pieces {
  @line.quantity * @item.pieces_in(@line.unit) - @credit.pieces
}

pub fn Terms.amount(self) -> Money { @line.amount() - @credit.amount }

pub fn Terms.is_credited(self) -> Bool { @credit.amount > 0 }

// The two prices may be for different numbers of pieces, so each is multiplied by the other's
// number. A credited line's price is the amount that's left, for the pieces that are left.
fn Terms.prices(self) -> (i128, i128) {
  (price, per) = if @is_credited() {
    (@amount().units * 100, Int(@pieces()))
  } else {
    (@line.price.units, Int(@item.pieces_in(@line.unit)))
  }

  (i128(price) * @item.pieces_in(@item.unit), i128(@item.price.units) * per)
}

pub fn Terms.is_price_tolerated(self) -> Bool {
  (asked, agreed) = @prices()
  asked * whole <= agreed * (whole + @percent.units)
}

// How many percent the price is above the order's, or none if that's too many to say. It rounds up,
// so that a price that's only just too high doesn't read as being at the limit.
pub fn Terms.markup(self) -> Hundredths? {
  (asked, agreed) = @prices()
  if agreed == 0 or asked > agreed * 100 { return none }
  Hundredths.units(Int(((asked - agreed) * whole + agreed - 1).floor_div(agreed)))
}

// The part of the line's amount that's for this many of its pieces. If it has none left, that's
// the whole amount.
pub fn Terms.asked(self, pieces: Pieces) -> Money {
  require pieces <= @pieces()

  if @pieces() == 0 { return @amount() }
  Money.units(Int(i128(@amount().units) * pieces / @pieces()))
}

// What this many pieces cost at the order's price.
pub fn Terms.agreed(self, pieces: Pieces) -> Money { worth(@item, pieces, 0) }

// What can be paid for this many pieces with no tolerance at all.
pub fn Terms.undisputed(self, pieces: Pieces) -> Money {
  require pieces <= @pieces()

  min(@asked(pieces), @agreed(pieces))
}

// The most that the percentage test lets through. A price that fails it gets no part of the margin.
pub fn Terms.ceiling(self, pieces: Pieces) -> Money {
  require pieces <= @pieces()

  margin: Percent = if @is_price_tolerated() { @percent } else { 0 }
  min(@asked(pieces), worth(@item, pieces, margin))
}

// Pieces at the order's price and a margin on top. It rounds down, so that many small invoices
// can't each gain a fraction of a cent.
fn worth(item: Item, pieces: Pieces, margin: Percent) -> Money {
  exact = i128(pieces) * item.price.units * (whole + margin.units)
  Money.units(Int(exact / (item.pieces_in(item.unit) * whole * 100)))
}

pub type Charge {
  pub readonly source: Source,
  pub readonly place: Size,  // This is the item's position on the order.
  pub readonly terms: Terms,
  pub readonly matched: Pieces = 0,
  pub readonly payable: Money = 0,
}
  claim @matched <= @terms.pieces()
  // Matched pieces are paid for, but never at more than was asked or the percentage allows.
  claim @terms.undisputed(@matched) <= @payable <= @terms.ceiling(@matched)

pub fn Charge.new(source: Source, place: Size, terms: Terms) -> Charge {
  claim result.source == source and result.place == place and result.terms == terms
  claim result.matched == 0 and result.payable == 0

  Charge { source, place, terms }
}

pub fn Charge.unmatched(self) -> Pieces { @terms.pieces() - @matched }

// How much of the order's cash tolerance this line has used.
pub fn Charge.overcharge(self) -> Money { max(0, @payable - @terms.agreed(@matched)) }

// The overcharge that has passed the percentage test, and is held only by the cash tolerance.
pub fn Charge.over_cash(self) -> Money { @terms.ceiling(@matched) - @payable }

// `credits` are the lines of all the credit notes on this charge's invoice.
pub spec fn Charge.is_credited_by(self, credits: [CreditLine]) -> Bool {
  @terms.credit.amount.units == cents_credited(credits, @source.position)
    and @terms.credit.pieces == pieces_credited(credits, @source.position, @terms.item.box_size)
}

pub spec fn Charge.is_later_than(self, earlier: Charge) -> Bool {
  @source == earlier.source
    and @place == earlier.place
    and @terms == earlier.terms
    and @matched >= earlier.matched
    and @payable >= earlier.payable
}

// Makes more pieces payable, at no more than the order's price.
pub fn Charge.add_pieces(edit self, pieces: Pieces) {
  require pieces <= @unmatched()
  claim @is_later_than(old self) and @matched == old @matched + pieces
  claim @overcharge() <= old @overcharge()

  matched: Pieces = @matched + pieces
  @payable = max(@payable, @terms.undisputed(matched))
  @matched = matched
}

// Lets as much of the overcharge through as there's room for, and returns how much that was.
pub fn Charge.allow(edit self, room: Money) -> Money {
  require room >= 0
  claim result == min(room, old @over_cash())
  claim @is_later_than(old self) and @matched == old @matched
  claim @overcharge() == old @overcharge() + result and @payable == old @payable + result

  allowed = min(room, @over_cash())
  @payable += allowed
  allowed
}

// Keeps the pieces and the cash tolerance that the line still needs, and takes no more of either.
// `credit` is from all its credit notes. Returns how many pieces are freed.
pub fn Charge.take_credit(edit self, credit: Credit) -> Pieces {
  claim @source == old @source and @place == old @place
  claim @terms == Terms { ..old @terms, credit }
  claim @matched == min(old @matched, @terms.pieces()) and result == old @matched - @matched
  claim @overcharge() == min(old @overcharge(), @overcharge() + @over_cash())

  terms = Terms { ..@terms, credit }
  matched: Pieces = min(@matched, terms.pieces())
  payable = min(terms.ceiling(matched), terms.agreed(matched) + @overcharge())
  freed = @matched - matched
  self = Charge { ..self, terms, matched, payable }
  freed
}

// Gives up returned pieces, and keeps the cash tolerance that the rest still need.
pub fn Charge.give_up(edit self, pieces: Pieces) {
  require pieces <= @matched
  claim @source == old @source and @place == old @place and @terms == old @terms
  claim @matched == old @matched - pieces
  claim @overcharge() == min(old @overcharge(), @overcharge() + @over_cash())

  matched: Pieces = @matched - pieces
  payable = min(@terms.ceiling(matched), @terms.agreed(matched) + @overcharge())
  self = Charge { ..self, matched, payable }
}

// The harm that must never happen, in exact arithmetic that doesn't lean on the functions above. A
// price counts in hundredths of a cent, and `per` is the number of pieces that it's for.
pub proof fn never_overpays(charge: Charge) {
  spec item = charge.terms.item
  spec per = if item.unit == :box { item.box_size } else { 1 }
  spec at_order_price = charge.matched * item.price.units
  spec billed = charge.terms.line
  spec credit = charge.terms.credit
  claim charge.matched + credit.pieces
    <= billed.quantity * (if billed.unit == :box { item.box_size } else { 1 })
  claim 0 <= charge.payable <= billed.amount() - credit.amount
  claim (charge.payable - charge.overcharge()).units * 100 * per <= at_order_price
  claim charge.payable.units * 100 * per * 10_000
    <= at_order_price * (10_000 + charge.terms.percent.units)
}

// The other harm is to hold what's owed. Matched pieces get their share of the line, up to the
// order's price. The margin is only for a price within the percentage, which gets it unless the
// cash ran out. A credited line's share and its price are those of what's left.
pub proof fn pays_what_is_owed(charge: Charge) {
  spec item = charge.terms.item
  spec billed = charge.terms.line
  spec per = if item.unit == :box { item.box_size } else { 1 }
  spec billed_per = if billed.unit == :box { item.box_size } else { 1 }
  spec limit = 10_000 + charge.terms.percent.units
  spec cents = billed.amount().units - charge.terms.credit.amount.units
  spec pieces = billed.quantity * billed_per - charge.terms.credit.pieces
  spec is_too_high = if charge.terms.credit.amount > 0 {
    cents * 100 * per * 10_000 > item.price.units * pieces * limit
  } else {
    billed.price.units * per * 10_000 > item.price.units * billed_per * limit
  }

  spec share = if pieces == 0 { cents } else { cents * charge.matched / pieces }
  spec agreed = charge.matched * item.price.units / (per * 100)
  spec with_margin = charge.matched * item.price.units * limit / (per * 1_000_000)
  claim min(share, agreed) <= charge.payable.units <= share
  claim if is_too_high {
    charge.payable.units <= agreed
  } else {
    charge.payable.units + charge.over_cash().units == min(share, with_margin)
  }

  prove charge.terms.agreed(charge.matched).units == agreed
  prove charge.terms.is_price_tolerated() != is_too_high
}
