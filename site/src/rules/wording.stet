// Says in a sentence why something is held.
import ./account { Account }
import ./charge { Charge, Terms }
import ./documents { Order, Unit }
import ./duplicates { Suspicion }
import ./keying { order_number }
import ./ledger { Ledger }
import ./money { Money, Price, dollars, percent_text, price_text }
import ./verdict { Hold, LineVerdict }

pub fn pieces_text(count: Int) -> Text {
  if count == 1 { "1 piece" } else { "{count.with_commas()} pieces" }
}

pub fn rate_text(price: Price, unit: Unit) -> Text { "${price_text(price)} a {unit.name}" }

// A delivery is saved in pieces, however it was counted, so a new size of box changes how many
// boxes have come. This has a sentence for each item that an amendment would do that to.
pub fn explain_recounts(account: Account, amended: Order) -> List<Text> {
  amended.items.filter_map(item => {
    place = try account.order.place_of(item.code)
    (was, received) = (account.order.items[place].box_size, account.stocks[place].received())
    if item.box_size == was or received == 0 { return none }
    "{item.code} has had {pieces_text(received)} delivered, which would count as boxes of {item.box_size} and not of {was}."
  })
}

pub fn explain_suspicion(ledger: Ledger, suspicion: Suspicion) -> Text {
  twin = ledger.invoices[suspicion.twin].invoice
  paper = "{twin.number} ({twin.date}, {dollars(twin.total())})"
  "This supplier’s invoice {paper} has {suspicion.likeness.description}."
}

// A line that was keyed before its order may have only the digits, and waiting won't clear that.
pub fn explain_near_order(ledger: Ledger, keyed: Str) -> Text? {
  number = order_number(ledger.accounts.map((_, account) => account.order), keyed)
  if not ledger.accounts.has(number) { return none }
  "There’s no order {keyed}. If it’s {number}, change the line to say so."
}

pub fn explain(ledger: Ledger, verdict: LineVerdict, hold: Hold) -> Text {
  line = verdict.line
  order = ledger.accounts.get(line.order)?.order
    else return explain_near_order(ledger, line.order) else "{line.order} hasn’t been entered."
  charge = verdict.charge else return match hold.reason {
    :other_supplier => "{line.order} was placed with {order.supplier}."
    :no_item => "{line.order} has no item {line.item}."
    else => "It may have been billed before."
  }

  terms = charge.terms
  count = pieces_text(hold.pieces)
  match hold.reason {
    :rejected if ledger.accounts[line.order].stocks[charge.place].returned() > 0 =>
      "{count} rejected or sent back, and not yet replaced.{price_warning(terms)}"
    :rejected => "{count} rejected on delivery, and not yet replaced.{price_warning(terms)}"
    :undelivered => "{count} billed, and not yet delivered.{price_warning(terms)}"
    :beyond_order =>
      "{count} beyond the {terms.item.pieces().with_commas()} ordered, counting other invoices."
    :over_percent => explain_percent(terms)
    else => explain_cash(charge, order.tolerance.cash)
  }
}

// A price is only held on pieces that have come, so the clerk is told what a delivery won't clear.
fn price_warning(terms: Terms) -> Str {
  if terms.is_price_tolerated() { "" } else { " The price is also too high." }
}

fn explain_percent(terms: Terms) -> Text {
  if terms.pieces() == 0 {
    return "Every piece has been credited, but not the whole amount."
  }

  limit = percent_text(terms.percent)
  if terms.is_price_tolerated() {
    return "Rounding up to a cent takes it past the {limit} allowed."
  }

  asked = if terms.is_credited() {
    "After credit, {dollars(terms.amount())} for {pieces_text(terms.pieces())}"
  } else {
    rate_text(terms.line.price, terms.line.unit)
  }

  agreed = rate_text(terms.item.price, terms.item.unit)
  match terms.markup() {
    some(markup) =>
      "{asked} is {percent_text(markup)} above the order’s {agreed}. The limit is {limit}."
    none => "{asked} is far above the order’s {agreed}."
  }
}

fn explain_cash(charge: Charge, cash: Money) -> Text {
  over = dollars(charge.overcharge() + charge.over_cash())
  left = if charge.overcharge() == 0 { "none" } else { "only {dollars(charge.overcharge())}" }
  "It’s {over} over the order’s price, and {left} of the order’s {dollars(cash)} tolerance was left."
}
