// A clerk who does anything at random, good or bad, to a few small orders.
import random { Rng }
import time { Date }
import ./books { Books }
import ./changes { Change, apply }
import ./documents {
  CreditLine, CreditNote, Delivery, Invoice, Item, Line, Order, Portion, Receipt, Tolerance, Unit,
}
import ./helpers { in_older_form, march }
import ./journal { Journal }
import ./money { Hundredths, Money, TenThousandths }
import ./question { Yeses }
import ./refusal { Refusal }
import ./releases { Release }

const codes: List<Text> = ["A", "B", "C", "D", "E", "F"]

pub data State { journal: Journal, books: Books }

// If the change was refused, `after` is the same as `before`.
pub data Step { before: Frozen<State>, change: Change, refusal: Refusal?, after: Frozen<State> }

// Has `choose` pick one change after another, and `make` make each or fail with its refusal.
pub fn steps_from(
  take journal: Journal,
  count: Int,
  choose: fn(Journal, Books) -> Change,
  make: fn(edit Journal, Change) fails Refusal,
) -> List<Step> {
  var steps = List<Step>(), now = Frozen.of(State { journal, books: Books.of(journal) })
  for _ in 0..count {
    var step = Step { before: now, change: choose(journal, now.books), refusal: none, after: now }
    _ = make(edit journal, step.change) catch refusal { step.refusal = refusal }
    if step.refusal is none { now = Frozen.of(State { journal, books: Books.of(journal) }) }
    step.after = now
    steps.push(step)
  }

  steps
}

// What the clerk with this seed does, from the opening of the books.
pub fn history(
  seed: Int,
  make: fn(edit Journal, Change) fails Refusal,
  count: Int = 65,
) -> List<Step> {
  var clerk = Clerk(seed)
  opening = clerk.opening_journal()
  steps_from(opening, count, (journal, books) => clerk.change(journal, books), make)
}

pub fn apply_without_yes(edit journal: Journal, change: Change) { apply(edit journal, change) }

// Makes a change, with a yes if it's asked whether these are further pieces.
pub fn insist(edit journal: Journal, change: Change) {
  apply(edit journal, change) catch refusal {
    :unanswered(:counted_already(counts)) = refusal else fail refusal
    apply(edit journal, change, yeses: Yeses { counts })
  }
}

pub type Clerk { rng: Rng }

pub fn Clerk.new(seed: Int) -> Clerk { Clerk { rng: random.new(seed) } }

// These may have invoices that were saved before numbers were compared by their parts.
fn Clerk.opening_journal(edit self) -> Journal {
  orders: List<Order> = [@order("PO-1", "Acme"), @order("PO-2", "Acme"), @order("PO-3", "Apex")]
  var journal = Journal { ..Journal.empty(), orders }
  first = @invoice(journal)
  for _ in 0..@pick([0, 0, 2, 4]) {
    journal.events[journal.next_id] = :invoice(@resent(first))
    journal.next_id += 1
  }

  journal
}

fn Clerk.change(edit self, journal: Journal, books: Books) -> Change {
  @attempt(journal, books) else :enter(:invoice(@invoice(journal)))
}

// It's none if the books have nothing for the chosen change to be made to.
fn Clerk.attempt(edit self, journal: Journal, books: Books) -> Change? {
  invoices = books.standings.keys()
  deliveries = journal.events.keys().filter(id => journal.delivery(id) is not none)
  credit_notes = journal.events.keys().filter(id => journal.credit_note(id) is not none)
  match @rng.below(38) {
    0..=5 => :enter(:delivery(@delivery(try @rng.choice(journal.orders))))
    6..=9 => :enter(:invoice(@invoice(journal)))
    10..=11 => :enter(:invoice(@resent(try journal.invoice(try @rng.choice(invoices)))))
    12..=13 => {
      release = try @rng.choice(invoices.filter_map(id => Release.of(books.ledger, id)))
      :enter(:release(@pick([release, release, in_older_form(release)])))
    }
    14..=17 => :pay(invoices.filter(_ => @rng.chance(0.6)), @date(30))
    18 => :cancel_run((try @rng.choice(journal.payments)).run)
    19..=22 => {
      id = try @rng.choice(invoices)
      :correct(id, :invoice(@corrected(journal, try journal.invoice(id))))
    }
    23 => {
      id = try @rng.choice(deliveries)
      was = try journal.delivery(id)
      now = @delivery(books.ledger.accounts[was.order].order)
      :correct(id, :delivery(Delivery { ..now, note: @pick([was.note, now.note]) }))
    }
    24 => :remove(try @rng.choice(journal.events.keys()))
    25 => :amend_order(@amended(try @rng.choice(journal.orders)))
    26 => :add_order(@order("PO-{@rng.between(3, 4)}", "Apex"))
    27 => :remove_order("PO-{@rng.between(1, 4)}")
    28..=30 => :enter(:credit(try @credit_note(journal, try @rng.choice(invoices))))
    31..=32 =>
      :enter(:credit(try @credit_note(journal, (try @rng.choice(journal.payments)).invoice)))
    33..=34 => {
      id = try @rng.choice(credit_notes)
      was = try journal.credit_note(id)
      now = try @credit_note(journal, was.invoice)
      :correct(id, :credit(CreditNote { ..now, number: @pick([was.number, now.number]) }))
    }
    35 => :remove(try @rng.choice(credit_notes))
    else => {
      id = try @rng.choice(deliveries)
      :correct(id, :delivery(@recounted(try journal.delivery(id))))
    }
  }
}

fn Clerk.pick<T: Copy>(edit self, choices: [T]) -> T {
  @rng.choice(choices) else panic("there's a choice")
}

fn Clerk.date(edit self, days: Int) -> Date {
  march(1).plus_days(@rng.below(days)) else panic("that's a date")
}

// The orders share their codes, in different places, so that a paper taken to the wrong one shows.
fn Clerk.order(edit self, number: Str, supplier: Str) -> Order {
  items = @rng.sample(codes, @pick([1, 2, 2, 6])).map(code => @item(code))
  Order { number, supplier, tolerance: @tolerance(), items }
}

fn Clerk.tolerance(edit self) -> Tolerance {
  percent = Hundredths.units(@pick([0, 250, 400, 400]))
  Tolerance { percent, cash: Money.units(@pick([0, 30, 100, 500])) }
}

// A piece costs about $3, and seldom a whole number of cents.
fn Clerk.item(edit self, code: Str) -> Item {
  (box_size, unit) = (@pick([3, 4, 7]), @pick(Unit.all))
  per = if unit == :box { box_size } else { 1 }
  price = TenThousandths.units(per * 30_000 + @rng.below(100) * 25)
  Item { code, name: "", box_size, quantity: @rng.between(10, 24) / per, unit, price }
}

fn Clerk.amended(edit self, take order: Order) -> Order {
  at = @rng.below(order.items.size)
  match @rng.below(4) {
    0 => order.tolerance = @tolerance()
    1 => order.items[at] = @item(order.items[at].code)
    2 => order.items.reverse()
    else => return @order(order.number, @pick(["Acme", "Apex"]))
  }

  order
}

// With so few notes, some are entered twice or share their digits, and often with other items.
fn Clerk.delivery(edit self, order: Order) -> Delivery {
  receipts = @rng.sample(order.items, @rng.between(1, order.items.size)).map(item => {
    received = @rng.between(1, 12)
    rejected = if @rng.chance(0.5) { @rng.between(0, received) } else { 0 }
    Receipt { item: item.code, received, rejected }
  })

  note = "{@pick(["DN-", "dn ", "DN-0", "S"])}{@rng.below(12)}"
  Delivery { note, order: order.number, date: @date(5), receipts }
}

// Each item has one piece more or less rejected, or as many as before.
fn Clerk.recounted(edit self, delivery: Delivery) -> Delivery {
  receipts = delivery.receipts.map(it => {
    Receipt { ..it, rejected: (it.rejected + @rng.between(-1, 1)).clamp(0, it.received) }
  })

  Delivery { ..delivery, receipts }
}

// Most lines are for an item on one of the supplier's orders, at 2% under its price to 6% over.
fn Clerk.line(edit self, journal: Journal, supplier: Str) -> Line {
  own = journal.orders.filter(it => it.supplier.equals_no_case_ascii(supplier))
  order = (if @rng.chance(0.9) { @rng.choice(own) } else { none })
    else @order("PO-{@rng.between(1, 4)}", supplier)
  (item, unit) = (@pick(order.items), @pick(Unit.all))
  agreed = item.price.units * item.pieces_in(unit) / item.pieces_in(item.unit)
  price = TenThousandths.units(agreed * @pick([980, 1000, 1000, 1010, 1025, 1040, 1060]) / 1000)
  quantity = @rng.between(1, if unit == :box { 2 } else { 8 })
  Line { order: order.number, item: item.code, quantity, unit, price }
}

pub fn Clerk.invoice(edit self, journal: Journal) -> Invoice {
  supplier = @pick(["Acme", "Acme", "ACME", "Apex"])
  lines = List.filled_by(@pick([1, 1, 2, 3, 5]), _ => @line(journal, supplier))
  Invoice { supplier, number: "N-{@rng.between(11, 99)}", date: @date(30), lines }
}

// It comes again with the same number, nearly the same number, or another. The two that begin with
// a 7 have the same parts.
pub fn Clerk.resent(edit self, invoice: Invoice) -> Invoice {
  digits = invoice.number[invoice.number.size - 2..]
  number = @pick([
    "n {digits}",
    "R-{digits[1..]}{digits[..1]}",
    "N-{@rng.between(11, 99)}",
    "7-{digits}",
    "7 O{digits}",
  ])
  Invoice { ..invoice, number, date: @date(30) }
}

pub fn Clerk.corrected(edit self, journal: Journal, take invoice: Invoice) -> Invoice {
  at = @rng.below(invoice.lines.size)
  match @rng.below(6) {
    0 => return @invoice(journal)
    1 => return @resent(invoice)
    2 => invoice.lines[at] = @line(journal, invoice.supplier)
    3 => invoice.lines.push(@line(journal, invoice.supplier))
    else => invoice.lines[at].quantity += 3
  }

  invoice
}

// With so few numbers, some come twice, and the two that begin with a 7 have the same parts.
fn Clerk.credit_note(edit self, journal: Journal, invoice: Int) -> CreditNote? {
  billed = (try journal.invoice(invoice)).lines
  positions = @rng.sample(List.filled_by(billed.size, at => at), min(billed.size, @pick([1, 1, 3])))
  lines = positions.map(position => @credit_line(position, billed[position]))
  number = "{@pick(["CN-", "cn ", "7-", "7 O"])}{@rng.between(1, 9)}"
  CreditNote { invoice, number, date: @date(30), lines }
}

// It's for a little off the price, for some or all of the pieces, or for too much of either. The
// pieces may have gone back.
fn Clerk.credit_line(edit self, position: Size, line: Line) -> CreditLine {
  billed = line.amount().units
  quantity = @rng.between(1, line.quantity)
  share = billed * quantity / line.quantity
  choice: (Int, Portion?) = match @rng.below(8) {
    0..=2 => (billed * @pick([5, 10, 20, 30, 60, 500, 1000]) / 1000, none)
    3..=5 => (share, some(Portion { quantity, unit: line.unit }))
    6 => (share * @pick([95, 99, 103]) / 100, some(Portion { quantity, unit: line.unit }))
    else => (300, some(Portion { quantity: 1, unit: @pick(Unit.all) }))
  }

  went_back = @rng.chance(0.4)
  portion = choice.1.map(it => Portion { ..it, went_back })
  CreditLine { position, amount: Money.units(choice.0), portion }
}
