// Every order's account, and the invoices that have been posted to them.
import ./account { Account, are_credited, are_later, spares_others }
import ./charge { Charge }
import ./credit { check_credit, count_returned, pieces_returned }
import ./documents {
  BoxSize, CreditLine, CreditNote, Delivery, Invoice, Item, Line, Order, accepted_pieces_in,
  is_same_name, name_key,
}
import ./duplicates { Fingerprint, Suspicion, strongest_suspicion }
import ./numbers { Number }
import ./refusal { Refusal }
import ./stock { Source }

part crediting, specs/ledger

// An invoice isn't billed to its orders while it has a `suspicion`, or while it `awaits_turn` at a
// release that's later in the journal. `credits` has the lines of all its credit notes.
pub data Posted {
  invoice: Invoice,
  fingerprint: Fingerprint,
  suspicion: Suspicion?,
  awaits_turn: Bool,
  credits: List<CreditLine> = [],
}

fn Posted.is_billed(self) -> Bool { @suspicion is none and not @awaits_turn }

// Where on its order a line belongs, or why it has no place there.
pub type Placement = at(place: Size) | no_order | other_supplier | no_item

// Accounts are kept by their order's number, and invoices by their id.
pub type Ledger {
  pub readonly accounts: Map<Text, Account> = Map(),
  pub readonly invoices: Map<Int, Posted> = Map(),
  pub readonly first_held_by_parts: Int,
  credit_numbers: Map<Text, List<Number>> = Map(),  // These are kept by their supplier's name key.
}
  claim every number, account in @accounts {
    account.order.number == number and has_distinct_codes(account.order)
  }
  // An order is only charged for lines of posted invoices, less their credits, and never for
  // those of a probable duplicate or of an invoice that awaits its turn.
  claim every _, account in @accounts {
    every charge in account.charges { is_owed(@invoices, account.order, charge) }
  }

pub fn Ledger.new(first_held_by_parts: Int = 0) -> Ledger {
  claim result.accounts.is_empty() and result.invoices.is_empty()

  Ledger { first_held_by_parts }
}

pub fn Ledger.open(edit self, order: Order) {
  claim if succeeds {
    old @order(order.number) is none and @order(order.number) == order
  }

  claim every other: Text { other == order.number or @order(other) == old @order(other) }
  claim every number: Text, item: Text {
    @good_pieces(number, item) == old @good_pieces(number, item)
  }

  claim identical(@invoices, old @invoices)

  if @accounts.has(order.number) { fail Refusal.repeated_order(order.number) }
  for place, item in order.items {
    if order.place_of(item.code) != place { fail Refusal.repeated_item(item.code) }
  }

  @accounts[order.number] = Account(order)
}

// A note that's entered twice would let its pieces be paid for twice, so it's refused.
pub fn Ledger.receive(edit self, delivery: Delivery) {
  // Each item of each order gains the pieces that the note accepts of it, and no others.
  claim if succeeds {
    every number: Text, item: Text {
      @good_pieces(number, item)
        == old @good_pieces(number, item) + delivery.accepted_pieces(number, item)
    }
  }

  // A note is refused if the order has had one of that name, whichever items either was for.
  claim every note: Text {
    if succeeds and old @has_note(delivery.order, note) { not is_same_name(note, delivery.note) }
  }

  claim if succeeds and not delivery.receipts.is_empty() {
    @has_note(delivery.order, delivery.note)
  }

  claim every number: Text, note: Text {
    if old @has_note(number, note) { @has_note(number, note) }
  }

  claim every number: Text { @order(number) == old @order(number) }
  claim identical(@invoices, old @invoices)

  Delivery { note, order, date, receipts } = delivery
  edit account = @accounts.get(order) else fail Refusal.delivered_without_order(note, order)
  if account.stocks.any(stock => stock.lots.any(lot => is_same_name(lot.note, note))) {
    fail Refusal.repeated_note(note, order)
  }

  spec before = account
  for at, receipt in receipts {
    invariant account.order == before.order
    invariant account.charges.size == before.charges.size
      and are_later(account.charges, before.charges)
    invariant at == 0 or account.has_note(note)
    invariant every other: Text {
      if before.has_note(other) { account.has_note(other) }
    }

    invariant every item: Text {
      account.good_pieces(item)
        == before.good_pieces(item) + accepted_pieces_in(receipts[..at], item)
    }

    place = account.order.place_of(receipt.item)
      else fail Refusal.delivered_without_item(note, receipt.item)
    account.receive(place, note, date, receipt.received, receipt.rejected)
  }
}

pub fn Ledger.post(edit self, id: Int, invoice: Invoice, awaits_turn: Bool = false) {
  require not @invoices.has(id)
  claim has_same_deliveries(@accounts, old @accounts)
  claim @invoices.get(id)?.invoice == invoice and @credits(id).is_empty()
  claim every other: Int {
    other == id or @invoices.get(other) == (old @invoices).get(other)
  }

  claim @invoices[id].awaits_turn == awaits_turn

  // It's held as a probable duplicate just when it's like an invoice before it.
  claim @invoices[id].fingerprint == Fingerprint(invoice, id >= @first_held_by_parts)
  claim (@invoices[id].suspicion is none) == every _, other in old @invoices {
    @invoices[id].fingerprint.likeness(other.fingerprint) is none
  }

  fingerprint = Fingerprint(invoice, id >= @first_held_by_parts)
  suspicion = strongest_suspicion(@invoices, fingerprint)
  @invoices[id] = Posted { invoice, fingerprint, suspicion, awaits_turn }

  // A probable duplicate mustn't take the pieces that a real invoice is waiting for.
  if @invoices[id].is_billed() { bill(edit @accounts, id, invoice, []) }
}

// The clerk has looked into these suspicions, and found that the invoice is a different one. It
// joins the back of the queue. If a correction has since raised a new or stronger suspicion, it
// stays held.
pub fn Ledger.release(edit self, id: Int, dismissed: [Suspicion]) {
  claim has_same_deliveries(@accounts, old @accounts)
  claim every other: Int {
    @invoices.get(other)?.invoice == (old @invoices).get(other)?.invoice
      and @credits(other) == old @credits(other)
  }

  // It ends any suspicion that the clerk looked into, and the wait of an invoice that has none.
  claim every other, was in old @invoices {
    if other == id and (was.suspicion is none or (any it in dismissed { was.suspicion == it })) {
      @invoices[other].suspicion is none and not @invoices[other].awaits_turn
    }
  }

  // It changes no other invoice, nor this one if it's billed already or is held for another twin.
  claim every other, was in old @invoices {
    (other == id and was.suspicion is none and was.awaits_turn)
      or (other == id and (any it in dismissed { was.suspicion?.twin == it.twin }))
      or @invoices[other] == was
  }

  edit posted = @invoices.get(id) else return
  if posted.is_billed() { return }
  if posted.suspicion is some(held) and not dismissed.any(it => it.covers(held)) { return }
  posted.suspicion = none
  posted.awaits_turn = false
  bill(edit @accounts, id, posted.invoice, posted.credits)
}

pub fn placement(accounts: Map<Text, Account>, supplier: Str, line: Line) -> Placement {
  order = (accounts.get(line.order) else return :no_order).order
  if not is_same_name(order.supplier, supplier) { return :other_supplier }
  :at(order.place_of(line.item) else return :no_item)
}

// It's none for a line that has no place on an order, which can only be counted in its own unit.
pub fn box_size_of(accounts: Map<Text, Account>, supplier: Str, line: Line) -> BoxSize? {
  :at(place) = placement(accounts, supplier, line) else return none
  accounts[line.order].order.items[place].box_size
}

fn bill(edit accounts: Map<Text, Account>, id: Int, invoice: Invoice, credits: [CreditLine]) {
  proved require every number, account in accounts {
    account.order.number == number
      and every charge in account.charges { charge.source.invoice != id }
  }

  claim has_same_deliveries(accounts, old accounts)
  claim has_added_lines(accounts, old accounts, id, invoice, credits, invoice.lines.size)

  for position, line in invoice.lines {
    invariant has_same_deliveries(accounts, old accounts)
    invariant has_added_lines(accounts, old accounts, id, invoice, credits, position)

    :at(place) = placement(accounts, invoice.supplier, line) else continue
    accounts[line.order].bill(place, Source { invoice: id, position }, line, credits: credits)
  }
}
