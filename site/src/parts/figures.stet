// Small pieces that several screens show in the same way.
import ../rules/money { Money, dollars }
import ../rules/verdict { Reason }

// A zero is a dash, so that the amounts that matter stand out in a column.
pub view Amount(amount: Money, tone: Literal = "") {
  if amount == 0 {
    <span class="muted">"–"</span>
  } else {
    <span class="amount {tone}">{dollars(amount)}</span>
  }
}

pub view ReasonBadge(reason: Reason) {
  <span class="badge {tone_of(reason)}">{reason.label}</span>
}

// Amber holds clear by themselves when goods come. Red ones need someone to act.
table tone_of(reason: Reason) -> Literal {
  :undelivered or :rejected => "warning"
  else                      => "danger"
}

// A length on a bar, as a percentage of the whole bar.
pub fn share(part: Int, whole: Int) -> F64 {
  if whole <= 0 { 0.0 } else { (F64(part) * 10_000.0 / F64(whole)).round() / 100.0 }
}

// An invoice's amount, split by what has become of it.
pub view SplitBar(paid: Money, due: Money, held: Money) {
  live whole = (paid + due + held).units

  <span class="bar split-bar" aria-hidden="true">
    <span class="paid" style.width="{share(paid.units, @whole)}%"></span>
    <span class="due" style.width="{share(due.units, @whole)}%"></span>
    <span class="held" style.width="{share(held.units, @whole)}%"></span>
  </span>
}
