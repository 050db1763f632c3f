// Every order's account, and the invoices that have been posted to them.
import json { Json }
import ./account { Account }
import ./documents { Delivery, Invoice, Line, Order, is_same_name, name_key }
import ./duplicates { Fingerprint, Likeness }
import ./refusal { Refusal }
import ./stock { Source }

// `twin` is the id of the earlier invoice that this one looks like.
pub data Suspicion is Json { twin: Int, likeness: Likeness }

pub data Posted { invoice: Invoice, fingerprint: Fingerprint, suspicion: Suspicion? }

// Where on its order a line belongs, or why it has no place there.
pub type Placement = at(place: Size) | no_order | other_supplier | no_item

// Accounts are kept by their order's number, and invoices by their id.
pub type Ledger {
  pub readonly accounts: Map<Text, Account> = Map(),
  pub readonly invoices: Map<Int, Posted> = Map(),
}

pub fn Ledger.new() -> Ledger { Ledger {} }

pub fn Ledger.open(edit self, order: Order) {
  if @accounts.has(order.number) { fail Refusal.repeated_order(order.number) }
  for place, item in order.items {
    if order.place_of(item.code) != place { fail Refusal.repeated_item(item.code) }
  }

  @accounts[order.number] = Account(order)
}

// A note that's entered twice would let its pieces be paid for twice, so it's refused.
pub fn Ledger.receive(edit self, delivery: Delivery) {
  Delivery { note, order, date, receipts } = delivery
  edit account = @accounts.get(order) else fail Refusal.delivered_without_order(note, order)
  if account.stocks.any(stock => stock.lots.any(lot => is_same_name(lot.note, note))) {
    fail Refusal.repeated_note(note, order)
  }

  for receipt in receipts {
    place = account.order.place_of(receipt.item)
      else fail Refusal.delivered_without_item(note, receipt.item)
    account.receive(place, note, date, receipt.received, receipt.rejected)
  }
}

pub fn Ledger.post(edit self, id: Int, invoice: Invoice) {
  require not @invoices.has(id)

  fingerprint = Fingerprint(invoice)
  suspicion = @suspicion_of(fingerprint)
  @invoices[id] = Posted { invoice, fingerprint, suspicion }

  // A probable duplicate mustn't take the pieces that a real invoice is waiting for.
  if suspicion is none { bill(edit @accounts, id, invoice) }
}

// The clerk has looked into a suspicion, and found that the invoice is a different one. It joins
// the back of the queue. If a correction has since raised a new or stronger suspicion, it stays
// held.
pub fn Ledger.release(edit self, id: Int, dismissed: Suspicion) {
  edit posted = @invoices.get(id) else return
  Suspicion { twin, likeness } = copy (posted.suspicion else return)
  if twin != dismissed.twin or Int(likeness) < Int(dismissed.likeness) { return }
  posted.suspicion = none
  bill(edit @accounts, id, posted.invoice)
}

// The earliest of the invoices that it's most like.
fn Ledger.suspicion_of(self, fingerprint: Fingerprint) -> Suspicion? {
  var found = List<Suspicion>()
  for twin, other in @invoices {
    if fingerprint.likeness(other.fingerprint) is some(likeness) {
      found.push(Suspicion { twin, likeness })
    }
  }

  found.min_by(suspicion => Int(suspicion.likeness))
}

pub fn placement(accounts: Map<Text, Account>, supplier: Str, line: Line) -> Placement {
  order = (accounts.get(line.order) else return :no_order).order
  if not is_same_name(order.supplier, supplier) { return :other_supplier }
  :at(order.place_of(line.item) else return :no_item)
}

fn bill(edit accounts: Map<Text, Account>, id: Int, invoice: Invoice) {
  for position, line in invoice.lines {
    :at(place) = placement(accounts, invoice.supplier, line) else continue
    accounts[line.order].bill(place, Source { invoice: id, position }, line)
  }
}
