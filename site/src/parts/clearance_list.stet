// The holds that a form's paper would clear, or add to.
import ../rules/clearance { Clearance }
import ../rules/money { dollars }

pub view Clearances(cleared: [Clearance]) {
  <div class="alert" class.success={cleared.any(it => it.amount > 0)} role="status">
    <ul class="clearances">
      if cleared.is_empty() { <li>"This changes no hold on a posted invoice."</li> }
      for it in cleared {
        verb = if it.amount > 0 { "Clears" } else { "Holds another" }
        rest = if it.still_held == 0 { "nothing" } else { dollars(it.still_held) }
        <li>"{verb} {dollars(it.amount.abs())} on {it.number}, which leaves {rest} held."</li>
      }
    </ul>
  </div>
}
