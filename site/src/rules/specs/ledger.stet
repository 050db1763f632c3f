// The terms in which the ledger's claims are written. None of this runs.
part of ledger

spec fn is_owed(invoices: Map<Int, Posted>, order: Order, charge: Charge) -> Bool {
  posted = invoices.get(charge.source.invoice) else return false
  posted.suspicion is none
    and not posted.awaits_turn
    and is_line_of(posted.invoice, order, charge)
    and charge.is_credited_by(posted.credits)
}

// The charge is for the line that it names, and that line is for this item of this order.
pub spec fn is_line_of(invoice: Invoice, order: Order, charge: Charge) -> Bool {
  line = charge.terms.line
  invoice.lines.get(charge.source.position) == line
    and line.order == order.number
    and line.item == charge.terms.item.code
    and is_same_name(order.supplier, invoice.supplier)
}

spec fn has_distinct_codes(order: Order) -> Bool {
  every place, item in order.items { order.place_of(item.code) == place }
}

pub spec fn Ledger.order(self, number: Str) -> Order? { @accounts.get(number)?.order }

pub spec fn Ledger.item(self, order: Str, code: Str) -> Item? { item_on(@order(order), code) }

spec fn item_on(order: Order?, code: Str) -> Item? {
  found = try order
  found.items[try found.place_of(code)]
}

// Those that came, less those that were rejected or returned.
pub spec fn Ledger.good_pieces(self, order: Str, item: Str) -> Int {
  good_pieces_on(@accounts, order, item)
}

spec fn good_pieces_on(accounts: Map<Text, Account>, order: Str, item: Str) -> Int {
  accounts.get(order)?.good_pieces(item) else 0
}

pub spec fn Ledger.has_note(self, order: Str, note: Str) -> Bool {
  @accounts.get(order)?.has_note(note) else false
}

pub spec fn Ledger.credits(self, invoice: Int) -> [CreditLine] {
  @invoices.get(invoice)?.credits else []
}

pub spec fn Ledger.has_place_for(self, supplier: Str, line: Line) -> Bool {
  order = @order(line.order) else return false
  is_same_name(order.supplier, supplier) and any item in order.items { item.code == line.item }
}

// Billing changes nothing about what was ordered or delivered.
pub spec fn has_same_deliveries(a: Map<Text, Account>, b: Map<Text, Account>) -> Bool {
  (every number: Text { a.has(number) == b.has(number) })
    and every number, account in a { account.has_deliveries_of(b[number]) }
}

// Crediting changes no order or delivery note.
pub spec fn has_same_notes(a: Map<Text, Account>, b: Map<Text, Account>) -> Bool {
  (every number: Text { a.has(number) == b.has(number) })
    and every number, account in a { account.has_notes_of(b[number]) }
}

// The invoice's lines have their credits. Unless there's a return, other invoices' lose nothing.
spec fn has_credits(
  account: Account,
  before: Account,
  note: CreditNote,
  credits: [CreditLine],
) -> Bool {
  are_credited(account.charges, before.charges, note.invoice, credits)
    and (note.has_return() or spares_others(account.charges, before.charges, note.invoice))
}

// The returned pieces are no longer good.
spec fn has_returns(
  account: Account,
  before: Account,
  order: Str,
  note: CreditNote,
  invoice: Invoice,
) -> Bool {
  every item: Text {
    account.good_pieces(item)
      == before.good_pieces(item)
        - pieces_returned(note, invoice, order, item_on(before.order, item))
  }
}

// Each account has the charges that it had, and then only some of the invoice's first `count`
// lines.
spec fn has_added_lines(
  accounts: Map<Text, Account>,
  before: Map<Text, Account>,
  id: Int,
  invoice: Invoice,
  credits: [CreditLine],
  count: Int,
) -> Bool {
  every number, account in accounts {
    before.has(number)
      and are_later(account.charges, before[number].charges)
      and every turn in before[number].charges.size..account.charges.size {
        charge = account.charges[turn]
        charge.source.invoice == id
          and charge.source.position < count
          and is_line_of(invoice, account.order, charge)
          and charge.is_credited_by(credits)
      }
  }
}
