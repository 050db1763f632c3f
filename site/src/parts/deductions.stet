// What suppliers owe back, and how much of it a run would deduct.
import ../rules/money { dollars }
import ../rules/runs { Debt, Run }

pub view Debts(debts: [Debt]) {
  <ul class="sums debts">
    for debt in debts key debt.supplier {
      <li>
        <span>"{debt.supplier} owes"</span><span class="amount danger">{dollars(debt.amount)}</span>
      </li>
    }
  </ul>
}

// `run` hasn't been recorded yet. If it would deduct nothing, its button says all there is to say.
pub view Deductions(title: Str, run: Run) {
  if run.deducted() > 0 {
    <div class="deductions" role="status">
      <h3>{title}</h3>
      <ul class="sums">
        <li>
          <span>"Payable now"</span>
          <span class="amount">{dollars(run.amount() + run.deducted())}</span>
        </li>
        for payment in run.payments.filter(it => it.amount < 0) key payment.invoice {
          <li>
            <span>
              "Owed back on " <a href="/invoices/{payment.invoice}">{payment.number}</a> " "
              <span class="muted">{payment.supplier}</span>
            </span>
            <span class="amount">{dollars(payment.amount)}</span>
          </li>
        }
        <li class="net">
          <span>"To send"</span><span class="amount">{dollars(run.amount())}</span>
        </li>
      </ul>
    </div>
  }
}
