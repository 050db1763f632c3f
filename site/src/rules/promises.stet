// The brief's rules, as the clerk would put them: about the saved papers, and about the figures
// that the books give for each invoice. They hold of every journal that the books accept.
import ./account { pays_only_for_good_pieces }
import ./books { Books }
import ./charge { Charge, never_overpays }
import ./credit { cents_credited, pieces_credited }
import ./documents { Item, Order, Unit, is_same_name }
import ./journal { Journal, paid_on }
import ./verdict { LineVerdict, Verdict }

part proofs/promises

// Adds something up over all the lines, on any invoice, that name this order.
spec fn total_on(books: Books, order: Str, amount: fn(LineVerdict) -> Int) -> Int {
  books.standings.entry_list().sum(entry => total_in(entry.value.verdict.lines, order, amount))
}

spec fn total_in(lines: [LineVerdict], order: Str, amount: fn(LineVerdict) -> Int) -> Int {
  lines.sum(verdict => if verdict.line.order == order { amount(verdict) } else { 0 })
}

spec fn payable_pieces(verdict: LineVerdict) -> Int { verdict.charge?.matched else 0 }

spec fn pieces_for(verdict: LineVerdict, item: Item) -> Int {
  if verdict.line.item == item.code { payable_pieces(verdict) } else { 0 }
}

// No delivered piece is paid for twice, and pieces that were rejected or returned are never
// payable.
pub proof fn pays_once_for_good_pieces(journal: Journal, books: Books, order: Order, item: Item) {
  require books.agree_with(journal)
  require journal.orders.has(order) and order.items.has(item)

  spec pieces = total_on(books, order.number, it => pieces_for(it, item))
  spec good =
    journal.accepted_pieces(order.number, item.code) - journal.returned_pieces(order.number, item)
  spec limit = min(good, item.quantity * pieces_in(item.unit, item))
  claim pieces <= limit

  // Nor is a line kept waiting while there's a good piece to be had.
  claim pieces == limit or every _, standing in books.standings {
    every position in 0..standing.verdict.lines.size {
      not is_waiting(journal, standing.verdict, position, order, item)
    }
  }

  spec account = books.ledger.accounts[order.number]
  spec place = order.place_of(item.code) else 0
  prove order.items[place] == item
  prove books.ledger.good_pieces(order.number, item.code) == account.good_pieces(item.code)
  prove books.ledger.item(order.number, item.code) == item
  prove account.stocks[place].unplaced == 0
  prove account.good_pieces(item.code) == good
  prove every charge in account.charges {
    (charge.terms.line.item == item.code) == (charge.place == place)
  }

  pays_only_for_good_pieces(account, place)
  lines_sum_as_charges(
    books,
    order.number,
    it => pieces_for(it, item),
    charge => if charge.place == place { charge.matched } else { 0 },
  )

  // A charge's credit is what the saved credit notes take off its line.
  prove every charge in account.charges {
    charge.is_credited_by(journal.credits(charge.source.invoice))
  }

  // A line that waits has a charge that waits, and then the item's stock has nothing to spare.
  prove every _, standing in books.standings {
    every position in 0..standing.verdict.lines.size {
      if is_waiting(journal, standing.verdict, position, order, item) {
        account.stocks[place].spare() == 0
      }
    }
  }
}

spec fn is_waiting(
  journal: Journal,
  whole: Verdict,
  position: Int,
  order: Order,
  item: Item,
) -> Bool {
  verdict = whole.lines.get(position) else return false
  line = verdict.line
  whole.suspicion is none
    and is_same_name(order.supplier, whole.invoice.supplier)
    and line.order == order.number
    and line.item == item.code
    and payable_pieces(verdict)
        + pieces_credited(journal.credits(whole.id), position, item.box_size)
      < line.quantity * pieces_in(line.unit, item)
}

spec fn pieces_in(unit: Unit, item: Item) -> Int {
  if unit == :box { item.box_size } else { 1 }
}

// This is in whole cents, rounded down. A price counts in hundredths of a cent.
spec fn at_order_price(pieces: Int, item: Item) -> Int {
  pieces * item.price.units / (pieces_in(item.unit, item) * 100)
}

// The cents that are payable on a line beyond its payable pieces at the order's price.
spec fn overcharge(verdict: LineVerdict, order: Order) -> Int {
  place = order.place_of(verdict.line.item) else return verdict.payable.units
  max(0, verdict.payable.units - at_order_price(payable_pieces(verdict), order.items[place]))
}

// Splitting an overcharge across several invoices never gets it past the order's tolerance.
pub proof fn stays_within_cash_tolerance(journal: Journal, books: Books, order: Order) {
  require books.agree_with(journal) and journal.orders.has(order)

  claim total_on(books, order.number, it => overcharge(it, order)) <= order.tolerance.cash.units

  spec account = books.ledger.accounts[order.number]
  prove account.order == order
  prove every charge in account.charges {
    order.place_of(charge.terms.line.item) == charge.place
      and charge.terms.item == order.items[charge.place]
  }

  prove every charge in account.charges {
    charge.terms.agreed(charge.matched).units == at_order_price(charge.matched, charge.terms.item)
  }

  lines_sum_as_charges(
    books,
    order.number,
    it => overcharge(it, order),
    charge => charge.overcharge().units,
  )
}

// Credited, payable and held amounts add up to the invoice to the cent. No more is paid than is
// payable, unless the invoice has a credit note.
pub proof fn adds_up(journal: Journal, books: Books, id: Int) {
  require books.agree_with(journal) and journal.invoice(id) is not none

  claim books.standings.has(id)

  spec lines = books.standings[id].verdict.lines
  spec payable = lines.sum(line => line.payable.units)
  spec held = lines.sum(line => line.holds.sum(hold => hold.amount.units))
  spec credited = lines.sum(line => line.credited.units)
  claim every position, line in lines {
    line.credited.units == cents_credited(journal.credits(id), position)
      and line.credited <= line.line.amount()
  }

  claim credited + payable + held == journal.invoice(id)?.cents()
  claim paid_on(journal.payments, id) >= 0
  claim paid_on(journal.payments, id) <= payable or not journal.credits(id).is_empty()
}

// A line is only payable for an item on one of its supplier's orders, for no more pieces than it
// bills less those credited, and at no more than that order's price and percentage.
pub proof fn pays_only_as_ordered(journal: Journal, books: Books, id: Int, position: Size) {
  require books.agree_with(journal) and books.standings.has(id)
  require position < books.standings[id].verdict.lines.size

  spec whole = books.standings[id].verdict
  spec verdict = whole.lines[position]
  claim journal.invoice(id)?.lines.get(position) == verdict.line
  claim verdict.payable == 0
    or (whole.suspicion is none and any order in journal.orders {
      is_same_name(order.supplier, whole.invoice.supplier) and any item in order.items {
        is_paid_as_ordered(
          verdict,
          order,
          item,
          pieces_credited(journal.credits(id), position, item.box_size),
        )
      }
    })

  if verdict.charge is some(charge) {
    never_overpays(charge)
    spec order = books.ledger.accounts[verdict.line.order].order
    prove books.ledger.order(verdict.line.order) == order
    prove journal.orders.has(order) and order.items.has(charge.terms.item)
    prove is_same_name(order.supplier, whole.invoice.supplier)
    prove charge.is_credited_by(journal.credits(id))
    prove is_paid_as_ordered(verdict, order, charge.terms.item, charge.terms.credit.pieces)
  }
}

spec fn is_paid_as_ordered(verdict: LineVerdict, order: Order, item: Item, credited: Int) -> Bool {
  line = verdict.line
  pieces = payable_pieces(verdict)
  line.order == order.number
    and line.item == item.code
    and pieces + credited <= line.quantity * pieces_in(line.unit, item)
    and verdict.payable.units * 100 * pieces_in(item.unit, item) * 10_000
      <= pieces * item.price.units * (10_000 + order.tolerance.percent.units)
}
