// What an order number brings up: what was ordered, delivered, rejected and billed.
import fields
import icons { Icon }
import extra/data_table { Column, column }
import ../commands
import ../rules/account { Account }
import ../rules/ledger { Ledger }
import ../rules/overview { billed_by }
import ../rules/wording { rate_text }
import ./figures { Count, every_row }
import ./lots { Lots, UsageBar }

// Every count is in pieces. The "Rejected" column has the returned pieces too.
data ItemRow {
  place: Size,
  code: Text,
  ordered: Int,
  delivered: Int,
  rejected_or_returned: Int,
  billed: Int,
  own: Int,
}

ItemRow is fields.Fields

fn item_row(account: Account, place: Size, viewer: Int?) -> ItemRow {
  stock = account.stocks[place]
  own = billed_by(account, place, viewer)
  ItemRow {
    place,
    code: account.order.items[place].code,
    ordered: stock.ordered,
    delivered: stock.received(),
    rejected_or_returned: stock.rejected() + stock.returned(),
    billed: account.billed(place) - own,
    own,
  }
}

fn item_columns(has_viewer: Bool) -> List<Column> {
  columns: List<Column> = [
    column("code", "In pieces", sortable: false),
    column("ordered", "Ordered", sortable: false),
    column("delivered", "Delivered", sortable: false),
    column("rejected_or_returned", "Rejected", sortable: false),
    column("billed", "Already billed", sortable: false),
    column("own", "This invoice", sortable: false),
    column("usage", "Deliveries", cell_class: "wide-only", has_data: false),
  ]
  columns.filter(it => has_viewer or it.field != "own")
}

// `viewer` is the invoice that the order is seen from, and `item` is the code on its current line.
pub view OrderPanel(ledger: Ledger, account: Account, viewer: Int, item: Str) {
  live order = account.order

  <section class="card stack order">
    <div class="row">
      <h2>
        <a href="/orders/{@order.number}">{@order.number}</a> " "
        <span class="muted">{@order.supplier}</span>
      </h2>
      <button class="small end" on.click={commands.open(:new_delivery(@order.number))}>
        <Icon name={icons.truck}/>"Enter a delivery"
      </button>
    </div>
    <Items account={account} viewer={viewer} current={item}/>
    if @order.place_of(item) is some(place) {
      <Lots ledger={ledger} code={item} lots={account.stocks[place].lots} viewer={viewer}/>
    }
  </section>
}

pub view Items(account: Account, viewer: Int? = none, current: Str = "") {
  live rows = List.filled_by(account.stocks.size, place => item_row(account, place, viewer))
  live table =
    data_table.table(@rows, row => row.code, item_columns(viewer is not none), query: every_row())

  <data_table.Table table={@table} label="Items on {account.order.number}" class="items">
    view cell(row, field) {
      item = account.order.items.get(row.place) else return
      stock = account.stocks.get(row.place) else return
      match field {
        "code" => {
          <span class="code" class.is-keyed={row.code == current}>{row.code}</span> " "
          <span class="muted">"box of {item.box_size}, {rate_text(item.price, item.unit)}"</span>
        }
        "ordered" => <Count pieces={row.ordered}/>
        "delivered" => <Count pieces={row.delivered}/>
        "rejected_or_returned" => <Count pieces={row.rejected_or_returned}/>
        "billed" => <Count pieces={row.billed}/>
        "own" => <Count pieces={row.own}/>
        else => <UsageBar
          lots={stock.lots}
          viewer={viewer}
          whole={max(row.ordered, row.delivered)}
        />
      }
    }
  </data_table.Table>
}
