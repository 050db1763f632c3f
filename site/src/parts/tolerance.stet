// Shows an order's small overcharges adding up, with a length of the bar for each invoice.
import ../rules/account { Account }
import ../rules/ledger { Ledger }
import ../rules/money { dollars, percent_text }
import ../rules/overview { overcharges_by_invoice }
import ./figures { share }
import ./lots { invoice_name }

pub view ToleranceMeter(ledger: Ledger, account: Account, viewer: Int? = none) {
  live cash = account.order.tolerance.cash
  live used = overcharges_by_invoice(account.charges)
  live parts = @used.map((id, amount) => "{dollars(amount)} by {invoice_name(ledger, id, viewer)}")
  live left = @cash - account.tolerance_used()

  <section class="card stack tolerance">
    <h2>
      "Tolerance "
      <span class="muted">
        "{percent_text(account.order.tolerance.percent)} on a price, {dollars(@cash)} on the order"
      </span>
    </h2>
    <div class="bar" aria-hidden="true">
      for id, amount in @used key id {
        <span
          class={if id == viewer { "own" } else { "others" }}
          style.width="{share(amount.units, @cash.units)}%"
        ></span>
      }
    </div>
    <p>
      if @parts.is_empty() { "None has been used." } else { "Used: {@parts.join(", ")}." }
      " " <strong class.danger={@left == 0}>"{dollars(@left)} is left."</strong>
    </p>
  </section>
}
