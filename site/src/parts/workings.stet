// How an invoice was matched: the current line's order on one side, and the holds on the other.
import ../commands
import ../rules/ledger { Ledger }
import ../rules/verdict { Verdict }
import ../rules/wording { explain_near_order }
import ../store
import ./holds { Holds }
import ./order_panel { OrderPanel }
import ./tolerance { ToleranceMeter }

// `order` and `item` are from the current line, and may be blank.
pub view Workings(ledger: Ledger, verdict: Verdict, order: Str, item: Str) {
  <div class="panels">
    if ledger.accounts.get(order) is some(account) {
      <OrderPanel ledger={ledger} account={account} viewer={verdict.id} item={item}/>
    } else {
      <NoOrder ledger={ledger} order={order}/>
    }
    <div class="stack">
      <Holds ledger={ledger} verdict={verdict}/>
      if ledger.accounts.get(order) is some(account) {
        <ToleranceMeter ledger={ledger} account={account} viewer={verdict.id}/>
      }
    </div>
  </div>
}

view NoOrder(ledger: Ledger, order: Str) {
  <section class="card stack order">
    <h2>"Order"</h2>
    <p class="muted">
      if order.is_empty() {
        "Key an order number to see what was ordered, delivered, rejected and already billed."
      } else if explain_near_order(ledger, order) is some(advice) {
        {advice}
      } else {
        "There’s no order {order}. Its lines are held until it’s entered."
      }
    </p>
    if not order.is_empty() or store.journal.orders.is_empty() {
      <div><button on.click={commands.open(:new_order(order))}>"Enter the order"</button></div>
    }
  </section>
}
