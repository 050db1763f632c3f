// One order, with everything that has been delivered and billed against it.
import time { Date }
import ./charge { Charge, Terms }
import ./credit { Credit }
import ./documents { CreditLine, Line, Order, Pieces }
import ./money { Money }
import ./stock { Source, Stock, good_in, drawn_from, notes_of }

// `stocks` has one entry for each of the order's items. `charges` is in the order of posting, which
// is also the order in which they get pieces and tolerance.
pub type Account {
  pub readonly order: Order,
  pub readonly stocks: List<Stock>,
  pub readonly charges: List<Charge>,
}
  claim @stocks.size == @order.items.size
  claim every place, stock in @stocks { stock.ordered == @order.items[place].pieces() }
  claim every charge in @charges {
    charge.place < @stocks.size
      and charge.terms.item == @order.items[charge.place]
      and charge.terms.percent == @order.tolerance.percent
  }
  // No invoice line is in the queue twice.
  claim every later, charge in @charges {
    every earlier in 0..later { @charges[earlier].source != charge.source }
  }
  // The pieces that are payable, on all the invoices together, are those that have been drawn.
  claim every place, stock in @stocks { matched_of(@charges, place) == drawn_from(stock.lots) }
  // However they're split among invoices, the overcharges stay within the cash tolerance.
  claim overcharge_of(@charges) <= @order.tolerance.cash.units
  // Nothing is held that could be paid.
  claim every charge in @charges {
    charge.unmatched() == 0 or @stocks[charge.place].spare() == 0
  }
  claim overcharge_of(@charges) == @order.tolerance.cash.units
    or every charge in @charges { charge.over_cash() == 0 }

spec fn matched_of(charges: [Charge], place: Int) -> Int {
  charges.sum(charge => if charge.place == place { charge.matched } else { 0 })
}

spec fn overcharge_of(charges: [Charge]) -> Int { charges.sum(charge => charge.overcharge().units) }

pub spec fn are_later(charges: [Charge], earlier: [Charge]) -> Bool {
  charges.size >= earlier.size and every i, charge in earlier { charges[i].is_later_than(charge) }
}

pub spec fn Account.good_pieces(self, item: Str) -> Int {
  place = @order.place_of(item) else return 0
  @stocks[place].good()
}

pub spec fn Account.has_note(self, note: Str) -> Bool {
  any stock in @stocks { notes_of(stock.lots).has(note) }
}

pub spec fn Account.has_notes_of(self, other: Account) -> Bool {
  @order == other.order and every note: Text { @has_note(note) == other.has_note(note) }
}

pub spec fn Account.has_deliveries_of(self, other: Account) -> Bool {
  @has_notes_of(other) and every item: Text { @good_pieces(item) == other.good_pieces(item) }
}

pub fn Account.new(order: Order) -> Account {
  claim result.order == order and result.charges.is_empty()
  claim every stock in result.stocks { stock.lots.is_empty() and stock.unplaced == 0 }

  Account { order, stocks: order.items.map(item => Stock(item.pieces())), charges: [] }
}

pub fn Account.tolerance_used(self) -> Money { @charges.sum(charge => charge.overcharge()) }

// The pieces of an item that have been billed and not credited, whether they're payable or held.
pub fn Account.billed(self, place: Size) -> Int {
  @charges.sum(charge => if charge.place == place { charge.terms.pieces() } else { 0 })
}

pub fn Account.receive(
  edit self,
  place: Size,
  note: Str,
  date: Date,
  received: Pieces,
  rejected: Pieces,
) {
  require place < @stocks.size and rejected <= received
  claim @stocks[place].good() == (old @stocks)[place].good() + received - rejected
  claim every at, stock in @stocks { at == place or identical(stock, (old @stocks)[at]) }
  claim every other: Text { @has_note(other) == (other == note or old @has_note(other)) }

  // What was payable stays payable.
  claim are_later(@charges, old @charges) and @order == old @order
  claim @charges.size == old @charges.size

  @stocks[place].receive(note, date, received, rejected)
  share_pieces(edit @charges, edit @stocks[place], place)
  share_tolerance(edit @charges, @order.tolerance.cash)
}

pub fn Account.bill(
  edit self,
  place: Size,
  source: Source,
  line: Line,
  credits: [CreditLine] = [],
) {
  require place < @stocks.size
  proved require every charge in @charges { charge.source != source }

  claim @charges.size == old @charges.size + 1 and @order == old @order
  claim @charges.last()?.place == place
  claim @charges.last()?.source == source and @charges.last()?.terms.line == line
  claim @charges[@charges.size - 1].is_credited_by(credits)

  // A new line takes nothing from those before it, and brings no pieces with it.
  claim are_later(@charges, old @charges)
  claim every at, stock in @stocks { good_in(stock.lots) == good_in((old @stocks)[at].lots) }

  claim @has_deliveries_of(old self)

  item = @order.items[place]
  credit = Credit.on(credits, source.position, item.box_size)
  terms = Terms { line, item, percent: @order.tolerance.percent, credit }
  @charges.push(Charge(source, place, terms))
  share_pieces(edit @charges, edit @stocks[place], place)
  share_tolerance(edit @charges, @order.tolerance.cash)
}

// `credits` are from all the invoice's credit notes. Every line gives up what it no longer needs
// before any of that is shared out, or else a later invoice could get ahead of one of this
// invoice's lines. `returned` has the pieces that the latest note returns, by their items'
// places.
pub fn Account.credit(edit self, invoice: Int, credits: [CreditLine], returned: [Size] = []) {
  require returned.size <= @stocks.size
  claim @has_notes_of(old self) and are_credited(@charges, old @charges, invoice, credits)
  claim every place, stock in @stocks {
    stock.good() == (old @stocks)[place].good() - (returned.get(place) else 0)
  }

  claim if returned.all(count => count == 0) { spares_others(@charges, old @charges, invoice) }

  var places = take_credits(edit @charges, edit @stocks, invoice, credits)
  return_items(edit @charges, edit @stocks, edit places, returned)
  share_items(edit @charges, edit @stocks, places)
  share_tolerance(edit @charges, @order.tolerance.cash)
}

// Every line keeps its turn. The invoice's have their credits, and other invoices' are as they
// were.
pub spec fn are_credited(
  charges: [Charge],
  before: [Charge],
  invoice: Int,
  credits: [CreditLine],
) -> Bool {
  charges.size == before.size and every i, was in before {
    now = charges[i]
    now.source == was.source
      and now.place == was.place
      and now.terms.line == was.terms.line
      and now.terms.item == was.terms.item
      and now.terms.percent == was.terms.percent
      and if was.source.invoice == invoice {
        now.is_credited_by(credits)
      } else {
        now.terms == was.terms
      }
  }
}

// Other invoices' lines lose nothing.
pub spec fn spares_others(charges: [Charge], before: [Charge], invoice: Int) -> Bool {
  charges.size == before.size and every i, was in before {
    was.source.invoice == invoice or charges[i].is_later_than(was)
  }
}

// The same pieces are good, less any `returned`, and as many have been given to lines as have been
// drawn.
spec fn are_in_step(
  charges: [Charge],
  stocks: [Stock],
  old_charges: [Charge],
  old_stocks: [Stock],
  returned: [Size],
) -> Bool {
  stocks.size == old_stocks.size and every place, stock in stocks {
    was = old_stocks[place]
    stock.ordered == was.ordered
      and stock.good() == was.good() - (returned.get(place) else 0)
      and notes_of(stock.lots) == notes_of(was.lots)
      and matched_of(charges, place) - drawn_from(stock.lots)
        == matched_of(old_charges, place) - drawn_from(was.lots)
  }
}

// Returns the places of the items that the invoice bills.
fn take_credits(
  edit charges: List<Charge>,
  edit stocks: List<Stock>,
  invoice: Int,
  credits: [CreditLine],
) -> Set<Size> {
  proved require every charge in charges { charge.place < stocks.size }
  claim are_credited(charges, old charges, invoice, credits)
  claim spares_others(charges, old charges, invoice)
  claim are_in_step(charges, stocks, old charges, old stocks, [])
  claim overcharge_of(charges) <= overcharge_of(old charges)
  claim every place in result { place < stocks.size }
  claim every i, charge in charges {
    result.has(charge.place) or identical(charge, (old charges)[i])
  }

  claim every place, stock in stocks { result.has(place) or identical(stock, (old stocks)[place]) }

  var places = Set<Size>()
  for at in 0..charges.size {
    invariant every i, charge in charges {
      places.has(charge.place) or identical(charge, (old charges)[i])
    }

    edit charge = charges[at]
    if charge.source.invoice != invoice { continue }
    freed =
      charge.take_credit(Credit.on(credits, charge.source.position, charge.terms.item.box_size))
    stocks[charge.place].take_back(charge.source, freed)
    places.add(charge.place)
  }

  places
}

// Adds the places of the items that are returned to `places`.
fn return_items(
  edit charges: List<Charge>,
  edit stocks: List<Stock>,
  edit places: Set<Size>,
  returned: [Size],
) {
  proved require returned.size <= stocks.size and are_unsettled_only_at(places, charges, stocks)
  claim are_unsettled_only_at(places, charges, stocks)
  claim have_same_terms(charges, old charges)
    and overcharge_of(charges) <= overcharge_of(old charges)
  claim are_in_step(charges, stocks, old charges, old stocks, returned)
  claim if returned.all(count => count == 0) { identical(charges, old charges) }

  for place, count in returned {
    invariant are_unsettled_only_at(places, charges, stocks)
    invariant have_same_terms(charges, old charges)
    invariant overcharge_of(charges) <= overcharge_of(old charges)
    invariant are_in_step(charges, stocks, old charges, old stocks, returned[..place])
    invariant if returned.all(it => it == 0) { identical(charges, old charges) }

    if count == 0 { continue }
    return_pieces(edit charges, edit stocks[place], place, count)
    places.add(place)
  }
}

spec fn have_same_terms(charges: [Charge], before: [Charge]) -> Bool {
  charges.size == before.size and every i, was in before {
    charges[i].source == was.source
      and charges[i].place == was.place
      and charges[i].terms == was.terms
  }
}

// If too few of the item's pieces are unbilled, the lines that are last in turn give theirs up.
fn return_pieces(edit charges: List<Charge>, edit stock: Stock, place: Size, count: Size) {
  claim have_same_terms(charges, old charges)
    and overcharge_of(charges) <= overcharge_of(old charges)
  claim every i, charge in charges { charge.place == place or identical(charge, (old charges)[i]) }
  claim matched_of(charges, place) - drawn_from(stock.lots)
    == old (matched_of(charges, place) - drawn_from(stock.lots))
  claim every other: Int {
    other == place or matched_of(charges, other) == matched_of(old charges, other)
  }

  claim stock.ordered == old stock.ordered
    and stock.good() == old stock.good() - count
    and notes_of(stock.lots) == notes_of(old stock.lots)

  var short = count - (stock.good_in_lots() - stock.drawn())
  for at in reverse 0..charges.size {
    if short <= 0 { break }
    edit charge = charges[at]
    if charge.place != place { continue }
    pieces: Pieces = min(short, charge.matched)
    charge.give_up(pieces)
    stock.take_back(charge.source, pieces)
    short -= pieces
  }

  stock.return_pieces(count)
}

fn share_items(edit charges: List<Charge>, edit stocks: List<Stock>, places: Set<Size>) {
  proved require are_unsettled_only_at(places, charges, stocks)
  claim charges.size == old charges.size and are_later(charges, old charges)
  claim are_in_step(charges, stocks, old charges, old stocks, [])
  claim overcharge_of(charges) <= overcharge_of(old charges)
  claim every charge in charges { is_served(charge, stocks) }

  for place in places {
    invariant charges.size == old charges.size and are_later(charges, old charges)
    invariant are_in_step(charges, stocks, old charges, old stocks, [])
    invariant overcharge_of(charges) <= overcharge_of(old charges)
    invariant every charge in charges { _rest.has(charge.place) or is_served(charge, stocks) }

    share_pieces(edit charges, edit stocks[place], place)
  }
}

spec fn are_unsettled_only_at(places: Set<Size>, charges: [Charge], stocks: [Stock]) -> Bool {
  (every place in places { place < stocks.size })
    and every charge in charges { places.has(charge.place) or is_served(charge, stocks) }
}

spec fn is_served(charge: Charge, stocks: [Stock]) -> Bool {
  charge.place < stocks.size and (charge.unmatched() == 0 or stocks[charge.place].spare() == 0)
}

// Gives an item's unbilled pieces to the lines that are waiting for it.
fn share_pieces(edit charges: List<Charge>, edit stock: Stock, place: Size) {
  claim charges.size == old charges.size and are_later(charges, old charges)
  claim every i, charge in charges { charge.place == place or identical(charge, (old charges)[i]) }
  claim every charge in charges {
    charge.place != place or charge.unmatched() == 0 or stock.spare() == 0
  }

  claim matched_of(charges, place) - drawn_from(stock.lots)
    == old (matched_of(charges, place) - drawn_from(stock.lots))
  claim every other: Int {
    other == place or matched_of(charges, other) == matched_of(old charges, other)
  }

  claim overcharge_of(charges) <= overcharge_of(old charges)
  claim stock.ordered == old stock.ordered
    and good_in(stock.lots) == good_in(old stock.lots)
    and stock.unplaced == old stock.unplaced
    and notes_of(stock.lots) == notes_of(old stock.lots)

  for at in 0..charges.size {
    edit charge = charges[at]
    if charge.place == place and charge.unmatched() > 0 {
      charge.add_pieces(stock.draw(charge.source, charge.unmatched()))
    }
  }
}

// Gives what's left of the cash tolerance to the overcharges that passed the percentage test.
fn share_tolerance(edit charges: List<Charge>, cash: Money) {
  proved require overcharge_of(charges) <= cash.units
  claim charges.size == old charges.size and are_later(charges, old charges)
  claim every i, charge in charges { charge.matched == (old charges)[i].matched }
  claim every place: Int { matched_of(charges, place) == matched_of(old charges, place) }
  claim overcharge_of(charges) <= cash.units
  claim overcharge_of(charges) == cash.units or every charge in charges { charge.over_cash() == 0 }

  var room = cash - Money.units(charges.sum(charge => charge.overcharge().units))
  for at in 0..charges.size {
    invariant room >= 0 and overcharge_of(charges) + room.units == cash.units
    invariant room == 0 or every i in 0..at { charges[i].over_cash() == 0 }

    room -= charges[at].allow(room)
  }
}

// The harm that must never happen: paying for more pieces than were ordered, or than are good.
pub proof fn pays_only_for_good_pieces(account: Account, place: Size) {
  require place < account.stocks.size

  spec paid_for =
    account.charges.sum(charge => if charge.place == place { charge.matched } else { 0 })
  claim paid_for
    <= account.stocks[place].lots.sum(lot => lot.received - lot.rejected - lot.returned)
  claim paid_for <= account.order.items[place].pieces()
}
