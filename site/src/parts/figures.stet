// Small pieces that several screens show in the same way.
import extra/data_table { Query }
import ../rules/money { Money, dollars }
import ../rules/verdict { Reason }

// A zero is a dash, so that the amounts that matter stand out in a column.
pub view Amount(amount: Money, tone: Literal = "") {
  if amount == 0 {
    <span class="muted">"–"</span>
  } else {
    <span class="amount {tone}">{dollars(amount)}</span>
  }
}

pub view Count(pieces: Int) {
  if pieces == 0 { <span class="muted">"–"</span> } else { {pieces.with_commas()} }
}

pub view ReasonBadge(reason: Reason) {
  <span class="badge {tone_of(reason)}">{reason.label}</span>
}

// Amber holds clear by themselves when goods come. Red ones need someone to act.
table tone_of(reason: Reason) -> Literal {
  :undelivered or :rejected => "warning"
  else                      => "danger"
}

// A length on a bar, as a percentage of the whole bar.
pub fn share(part: Int, whole: Int) -> F64 {
  if whole <= 0 { 0.0 } else { (F64(part) * 10_000.0 / F64(whole)).round() / 100.0 }
}

// What has been invoiced, split by what has become of it.
pub view Totals(paid: Money, due: Money, held: Money) {
  live whole = paid + due + held

  <div class="totals">
    <dl>
      <div><dt>"Invoiced"</dt><dd>{dollars(@whole)}</dd></div>
      if paid > 0 {
        <div class="paid"><dt>"Paid"</dt><dd>{dollars(paid)}</dd></div>
      }
      <div class="due"><dt>"Payable now"</dt><dd>{dollars(due)}</dd></div>
      <div class="held"><dt>"Held"</dt><dd>{dollars(held)}</dd></div>
    </dl>
    <div class="bar" aria-hidden="true">
      <span class="paid" style.width="{share(paid.units, @whole.units)}%"></span>
      <span class="due" style.width="{share(due.units, @whole.units)}%"></span>
      <span class="held" style.width="{share(held.units, @whole.units)}%"></span>
    </div>
  </div>
}

// For a short table that has no footer to turn its pages with.
pub fn every_row() -> Query { Query { page_size: 10_000 } }

pub view Missing(what: Str) {
  <title>"Not found · Matchbook"</title>
  <div class="empty"><h1>"{what} isn’t in the books"</h1><a href="/">"Key an invoice"</a></div>
}
