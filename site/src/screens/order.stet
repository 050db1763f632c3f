// One order, with all its deliveries and the invoices that are billed to it.
import icons { Icon }
import router
import ../acts
import ../commands
import ../layout { Layout }
import ../parts/figures { Amount, Missing }
import ../parts/lots { Lots }
import ../parts/order_panel { Items }
import ../parts/tolerance { ToleranceMeter }
import ../rules/account { Account }
import ../rules/money { dollars }
import ../store

pub view OrderScreen(number: Text) at "/orders/{number}" in Layout {
  if store.books.ledger.accounts.get(number) is some(account) {
    <Details account={account}/>
  } else {
    <Missing what="That order"/>
  }
}

view Details(account: Account) {
  number = account.order.number

  <title>"{number} · Matchbook"</title>
  <header>
    <hgroup>
      <h1>"Order {number}"</h1><p>"{account.order.supplier}, {dollars(account.order.amount())}"</p>
    </hgroup>
    <Actions number={number} is_delivered={account.stocks.any(stock => not stock.lots.is_empty())}/>
  </header>
  <div class="panels">
    <section class="card stack order">
      <Items account={account}/>
      for place, item in account.order.items key item.code {
        <Lots ledger={store.books.ledger} code={item.code} lots={account.stocks[place].lots}/>
      }
    </section>
    <div class="stack">
      <ToleranceMeter ledger={store.books.ledger} account={account}/>
      <Billed account={account}/>
    </div>
  </div>
}

view Actions(number: Str, is_delivered: Bool) {
  fn remove() {
    if acts.attempt(:remove_order(number), "removing {number}", "Removed {number}.") {
      router.push("/orders")
    }
  }

  <div class="row">
    if not is_delivered {
      <button class="ghost" on.click={remove()}><Icon name={icons.trash_2}/>"Remove"</button>
    }
    <button class="ghost" on.click={commands.open(:order(number))}>
      <Icon name={icons.pencil}/>"Amend"
    </button>
    <button class="primary" on.click={commands.open(:new_delivery(number))}>
      <Icon name={icons.truck}/>"Enter a delivery"
    </button>
  </div>
}

view Billed(account: Account) {
  live ids = Set.of(account.charges.map(charge => charge.source.invoice)).keys()

  <section class="card stack billed">
    <h2>"Invoices"</h2>
    if @ids.is_empty() { <p class="muted">"Nothing has been billed."</p> }
    <ul class="list">
      for id in @ids {
        invoice = store.journal.invoice(id) else continue
        charges = account.charges.filter(charge => charge.source.invoice == id)
        <li>
          <div>
            <a class="code" href="/invoices/{id}">{invoice.number}</a>
            <small>"{invoice.date}"</small>
          </div>
          <Amount amount={charges.sum(charge => charge.terms.amount())}/>
        </li>
      }
    </ul>
  </section>
}
