// Small pieces that several screens show in the same way.
import extra/data_table { Query }
import ../rules/books { Standing }
import ../rules/money { Money, dollars }
import ../rules/verdict { Reason }

// A zero is a dash, so that the amounts that matter stand out in a column.
pub view Amount(amount: Money, tone: Literal = "") {
  if amount == 0 {
    <span class="muted">"–"</span>
  } else {
    <span class="amount {tone}">{dollars(amount)}</span>
  }
}

pub view Count(pieces: Int) {
  if pieces == 0 { <span class="muted">"–"</span> } else { {pieces.with_commas()} }
}

pub view ReasonBadge(reason: Reason) {
  <span class="badge {tone_of(reason)}">{reason.label}</span>
}

// Amber holds clear by themselves when goods come. Red ones need someone to act.
table tone_of(reason: Reason) -> Literal {
  :undelivered or :rejected => "warning"
  else                      => "danger"
}

// A length on a bar, as a percentage of the whole bar.
pub fn share(part: Int, whole: Int) -> F64 {
  if whole <= 0 { 0.0 } else { (F64(part) * 10_000.0 / F64(whole)).round() / 100.0 }
}

// What has been invoiced, split by what has become of it. What's owed back is part of `paid`.
pub view Totals(paid: Money, due: Money, held: Money, credited: Money = 0, owed_back: Money = 0) {
  live whole = credited + paid - owed_back + due + held

  <div class="totals">
    <dl>
      <div><dt>"Invoiced"</dt><dd>{dollars(@whole)}</dd></div>
      if credited > 0 {
        <div class="credited"><dt>"Credited"</dt><dd>{dollars(credited)}</dd></div>
      }
      if paid > 0 {
        <div class="paid"><dt>"Paid"</dt><dd>{dollars(paid)}</dd></div>
      }
      <div class="due"><dt>"Payable now"</dt><dd>{dollars(due)}</dd></div>
      <div class="held"><dt>"Held"</dt><dd>{dollars(held)}</dd></div>
      if owed_back > 0 {
        <div><dt>"Owed back"</dt><dd class="danger">{dollars(owed_back)}</dd></div>
      }
    </dl>
    <div class="bar" aria-hidden="true">
      if credited > 0 {
        <span class="credited" style.width="{share(credited.units, @whole.units)}%"></span>
      }
      <span class="paid" style.width="{share((paid - owed_back).units, @whole.units)}%"></span>
      <span class="due" style.width="{share(due.units, @whole.units)}%"></span>
      <span class="held" style.width="{share(held.units, @whole.units)}%"></span>
    </div>
  </div>
}

pub view StandingTotals(standing: Standing) {
  <Totals
    paid={standing.paid}
    due={standing.due()}
    held={standing.verdict.held()}
    credited={standing.verdict.credited()}
    owed_back={standing.owed_back()}
  />
}

// For a short table that has no footer to turn its pages with.
pub fn every_row() -> Query { Query { page_size: 10_000 } }

pub view Missing(what: Str) {
  <title>"Not found · Matchbook"</title>
  <div class="empty"><h1>"{what} isn’t in the books"</h1><a href="/">"Key an invoice"</a></div>
}
