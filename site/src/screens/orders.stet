// Every order, and how far along it is.
import fields
import icons { Icon }
import extra/data_table { DataTable, column }
import ../commands
import ../layout { Layout }
import ../parts/figures { Amount }
import ../rules/account { Account }
import ../rules/money { Money, dollars }
import ../store

data OrderRow {
  number: Text,
  supplier: Text,
  amount: Money,
  billed: Money,
  held: Money,
  used: Money,
  cash: Money,
}

OrderRow is fields.Fields

fn row_of(account: Account) -> OrderRow {
  billed = account.charges.sum(charge => charge.terms.amount())
  OrderRow {
    number: account.order.number,
    supplier: account.order.supplier,
    amount: account.order.amount(),
    billed,
    held: billed - account.charges.sum(charge => charge.payable),
    used: account.tolerance_used(),
    cash: account.order.tolerance.cash,
  }
}

pub view Orders() at "/orders" in Layout {
  live rows = store.books.ledger.accounts.values().reversed().map(row_of)
  live columns = [
    column("number", "Order"),
    column("supplier", "Supplier", filter: true),
    column("amount", "Ordered"),
    column("billed", "Billed"),
    column("held", "Held"),
    column("used", "Tolerance used"),
  ]
  live table = data_table.table(@rows, row => row.number, @columns)

  <title>"Orders · Matchbook"</title>
  <header>
    <hgroup>
      <h1>"Orders"</h1>
      <p>"A probable duplicate isn’t counted as billed, and nor is what’s credited."</p>
    </hgroup>
    <button class="primary" on.click={commands.run(:new_order)}>
      <Icon name={icons.plus}/>"Enter an order"
    </button>
  </header>
  <section class="card">
    <DataTable
      table={@table}
      label="Orders"
      empty="There are no orders yet. Enter one to match invoices against."
    >
      view cell(row, field) {
        match field {
          "number" => <a class="row-link code" href="/orders/{row.number}">{row.number}</a>
          "amount" => <Amount amount={row.amount}/>
          "billed" => <Amount amount={row.billed}/>
          "held" => <Amount amount={row.held} tone="warning"/>
          "used" => "{dollars(row.used)} of {dollars(row.cash)}"
          else => "{@table.cell_text(row, field)}"
        }
      }
    </DataTable>
  </section>
}
