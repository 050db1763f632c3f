// What can be paid on an invoice, and why the rest is held.
import ./account { Account }
import ./charge { Charge }
import ./credit { amount_credited, cents_credited }
import ./documents { CreditLine, Invoice, Line, Pieces }
import ./duplicates { Suspicion }
import ./ledger { Ledger, Posted, placement }
import ./money { Money }
import ./stock { Source }

pub table Reason | label: Str {
  duplicate      | "Probable duplicate"
  no_order       | "No such order"
  other_supplier | "Another supplier’s order"
  no_item        | "Not on the order"
  rejected       | "Rejected"
  undelivered    | "Not delivered"
  beyond_order   | "More than ordered"
  over_percent   | "Price too high"
  over_cash      | "Tolerance used up"
}

// `pieces` is 0 unless the hold is about a quantity.
pub data Hold { reason: Reason, amount: Money, pieces: Pieces = 0 }

// `charge` is none if the line isn't matched against any order.
pub type LineVerdict {
  pub readonly line: Line,
  pub readonly charge: Charge?,
  pub readonly credited: Money,
  pub readonly payable: Money,
  pub readonly holds: List<Hold>,
}
  claim @credited.units + @payable.units + held_by(@holds) == @line.amount().units
  claim @credited >= 0 and @payable >= 0 and every hold in @holds { hold.amount > 0 }
  claim @payable == (@charge?.payable else 0)

pub type Verdict {
  pub readonly id: Int,
  pub readonly invoice: Invoice,
  pub readonly suspicion: Suspicion?,
  pub readonly lines: List<LineVerdict>,
}
  claim @lines.map(verdict => verdict.line) == @invoice.lines

spec fn held_by(holds: [Hold]) -> Int { holds.sum(hold => hold.amount.units) }

pub fn LineVerdict.held(self) -> Money { Money.units(@holds.sum(hold => hold.amount.units)) }

// Claims use these totals, which can't overflow.
pub spec fn Verdict.payable_cents(self) -> Int { @lines.sum(line => line.payable.units) }

pub spec fn Verdict.credited_cents(self) -> Int { @lines.sum(line => line.credited.units) }

pub fn Verdict.credited(self) -> Money {
  claim result.units == @credited_cents()

  @lines.sum(line => line.credited)
}

pub fn Verdict.payable(self) -> Money {
  claim result.units == @payable_cents()

  @lines.sum(line => line.payable)
}

pub fn Verdict.held(self) -> Money {
  // Credited, payable and held add up to the invoice, to the cent.
  claim @credited_cents() + @payable_cents() + result.units == @invoice.cents()

  @lines.sum(line => line.held())
}

// Each reason that the invoice has a hold for, once.
pub fn Verdict.reasons(self) -> List<Reason> {
  Reason.all.filter(reason => @lines.any(line => line.holds.any(hold => hold.reason == reason)))
}

// A line is only payable by its own charge in its order's account.
pub spec fn Verdict.is_drawn_from(self, ledger: Ledger) -> Bool {
  every position, line in @lines { line.is_drawn_from(ledger, @id, position) }
}

spec fn LineVerdict.is_drawn_from(self, ledger: Ledger, id: Int, position: Int) -> Bool {
  charge = @charge else return true
  account = ledger.accounts.get(@line.order) else return false
  charge.source.invoice == id
    and charge.source.position == position
    and charge.terms.line == @line
    and account.charges.has(charge)
}

pub spec fn Verdict.is_credited_by(self, credits: [CreditLine]) -> Bool {
  every position, line in @lines { line.credited.units == cents_credited(credits, position) }
}

// Every line that has a place on an order is matched there, unless it's on a probable duplicate.
pub spec fn Verdict.skips_no_line(self, ledger: Ledger) -> Bool {
  @suspicion is not none or every line in @lines {
    line.charge is not none or not ledger.has_place_for(@invoice.supplier, line.line)
  }
}

pub fn judge(ledger: Ledger, id: Int, posted: Posted) -> Verdict {
  claim result.id == id and result.invoice == posted.invoice
  claim result.suspicion == posted.suspicion and result.is_drawn_from(ledger)
  claim result.skips_no_line(ledger)
  claim if ledger.credits(id) == posted.credits { result.is_credited_by(posted.credits) }

  // Nothing is payable on a probable duplicate.
  claim posted.suspicion is none or every line in result.lines { line.payable == 0 }

  lines = List.filled_by(posted.invoice.lines.size, position => {
    judge_line(ledger, posted, Source { invoice: id, position })
  })

  Verdict { id, invoice: posted.invoice, suspicion: posted.suspicion, lines }
}

fn judge_line(ledger: Ledger, posted: Posted, source: Source) -> LineVerdict {
  require source.position < posted.invoice.lines.size
  claim result.line == posted.invoice.lines[source.position]
  claim posted.suspicion is none or result.payable == 0
  claim if ledger.credits(source.invoice) == posted.credits {
    result.credited.units == cents_credited(posted.credits, source.position)
  }

  claim result.is_drawn_from(ledger, source.invoice, source.position)
  claim if posted.suspicion is none and ledger.has_place_for(posted.invoice.supplier, result.line) {
    result.charge is not none
  }

  line = posted.invoice.lines[source.position]
  credited = amount_credited(posted.credits, source.position)
  if posted.suspicion is not none { return held_whole(line, credited, :duplicate) }
  match placement(ledger.accounts, posted.invoice.supplier, line) {
    :no_order => held_whole(line, credited, :no_order)
    :other_supplier => held_whole(line, credited, :other_supplier)
    :no_item => held_whole(line, credited, :no_item)
    :at(_) => {
      account = ledger.accounts[line.order]
      turn = account.charges.find_where(it => it.source == source and it.terms.line == line)
        else panic("a line that has a place on an order is billed to it")
      judge_charge(account.charges[turn], shortfall(account, turn))
    }
  }
}

fn held_whole(line: Line, credited: Money, reason: Reason) -> LineVerdict {
  require 0 <= credited <= line.amount()

  holds = with_amounts([Hold { reason, amount: line.amount() - credited }])
  LineVerdict { line, charge: none, credited, payable: 0, holds }
}

// Why a line's unmatched pieces aren't matched. Any others are beyond the order.
data Shortfall { rejected: Pieces, undelivered: Pieces }

// Think of an item's pieces as a row: those accepted, those rejected, and those still to come, up
// to the number ordered. The lines that are waiting take their places along it in turn.
fn shortfall(account: Account, turn: Size) -> Shortfall {
  require turn < account.charges.size
  claim result.rejected + result.undelivered <= account.charges[turn].unmatched()

  charge = account.charges[turn]
  if charge.unmatched() == 0 { return Shortfall { rejected: 0, undelivered: 0 } }

  stock = account.stocks[charge.place]
  waiting = account.charges[..turn].filter(earlier => earlier.place == charge.place)
  ahead = stock.drawn() + waiting.sum(earlier => earlier.unmatched())
  on_order = (stock.ordered - ahead).clamp(0, charge.unmatched())
  rejected = (stock.received() - ahead).clamp(0, on_order)
  Shortfall { rejected, undelivered: on_order - rejected }
}

// Each hold is the step between two running amounts, so that no cent is lost to rounding.
fn judge_charge(charge: Charge, short: Shortfall) -> LineVerdict {
  require short.rejected + short.undelivered <= charge.unmatched()
  claim result.line == charge.terms.line and result.charge == charge
  claim result.credited == charge.terms.credit.amount

  terms = charge.terms
  arrived = charge.matched + short.rejected
  ordered = arrived + short.undelivered
  for_matched = terms.asked(charge.matched)
  for_arrived = terms.asked(arrived)
  for_ordered = terms.asked(ordered)
  holds = with_amounts([
    Hold { reason: :rejected, amount: for_arrived - for_matched, pieces: short.rejected },
    Hold { reason: :undelivered, amount: for_ordered - for_arrived, pieces: short.undelivered },
    Hold {
      reason: :beyond_order,
      amount: terms.amount() - for_ordered,
      pieces: terms.pieces() - ordered,
    },
    Hold { reason: :over_percent, amount: for_matched - terms.ceiling(charge.matched) },
    Hold { reason: :over_cash, amount: charge.over_cash() },
  ])
  LineVerdict {
    line: terms.line,
    charge,
    credited: terms.credit.amount,
    payable: charge.payable,
    holds,
  }
}

// Leaves out the holds that come to nothing.
fn with_amounts(holds: [Hold]) -> List<Hold> {
  proved require every hold in holds { hold.amount >= 0 }
  claim held_by(result) == held_by(holds) and every hold in result { hold.amount > 0 }

  holds.filter(hold => hold.amount > 0)
}
