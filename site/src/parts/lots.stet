// An item's deliveries, and the invoices that have drawn on each.
import ../rules/ledger { Ledger }
import ../rules/overview { draws_by_invoice, usage_of }
import ../rules/stock { Lot }
import ./figures { share }

pub fn invoice_name(ledger: Ledger, id: Int, viewer: Int?) -> Text {
  if id == viewer { "this invoice" } else { ledger.invoices[id].invoice.number }
}

pub view Lots(ledger: Ledger, code: Str, lots: [Lot], viewer: Int? = none) {
  live largest = lots.map(lot => lot.received).max() else 0

  <div class="lots">
    <h3>"Deliveries of {code} " <span class="muted">"oldest first"</span></h3>
    if lots.is_empty() { <p class="muted">"None has been delivered."</p> }
    <ul>
      for at, lot in lots key at {
        <li>
          <span class="code">{lot.note}</span>
          <span class="muted">"{lot.date}"</span>
          <UsageBar lots={lots[at..at + 1]} viewer={viewer} whole={@largest}/>
          <span class="uses"><Uses ledger={ledger} lot={lot} viewer={viewer}/></span>
        </li>
      }
    </ul>
  </div>
}

// These words are also the key to the bars' colors.
view Uses(ledger: Ledger, lot: Lot, viewer: Int?) {
  for id, pieces in draws_by_invoice(lot) key id {
    <span class={if id == viewer { "own" } else { "others" }}>
      "{pieces.with_commas()} to {invoice_name(ledger, id, viewer)}"
    </span>
  }

  if lot.unbilled() > 0 {
    <span class="unbilled">"{lot.unbilled().with_commas()} unbilled"</span>
  }
  if lot.rejected > 0 {
    <span class="rejected">"{lot.rejected.with_commas()} rejected"</span>
  }
  if lot.returned > 0 {
    <span class="rejected">"{lot.returned.with_commas()} went back"</span>
  }
}

// `whole` is the number of pieces that the bar's full length stands for.
pub view UsageBar(lots: [Lot], viewer: Int?, whole: Int) {
  live usage = usage_of(lots, viewer)

  <span class="bar" aria-hidden="true">
    <span class="others" style.width="{share(@usage.others, whole)}%"></span>
    <span class="own" style.width="{share(@usage.own, whole)}%"></span>
    <span class="unbilled" style.width="{share(@usage.unbilled, whole)}%"></span>
    <span class="rejected" style.width="{share(@usage.rejected_or_returned, whole)}%"></span>
  </span>
}
