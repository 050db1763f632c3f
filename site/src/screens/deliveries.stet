// Every delivery note that has been entered.
import fields
import icons { Icon }
import time { Date }
import extra/data_table { DataTable, column }
import ../commands
import ../layout { Layout }
import ../parts/figures { Count }
import ../store

data DeliveryRow {
  id: Int,
  note: Text,
  date: Date,
  order: Text,
  supplier: Text,
  items: Text,
  received: Int,
  rejected: Int,
}

DeliveryRow is fields.Fields

fn row_of(id: Int) -> DeliveryRow? {
  delivery = try store.journal.delivery(id)
  DeliveryRow {
    id,
    note: delivery.note,
    date: delivery.date,
    order: delivery.order,
    supplier: store.books.ledger.accounts[delivery.order].order.supplier,
    items: delivery.receipts.map(receipt => receipt.item).join(", "),
    received: delivery.receipts.sum(receipt => receipt.received),
    rejected: delivery.receipts.sum(receipt => receipt.rejected),
  }
}

pub view Deliveries() at "/deliveries" in Layout {
  live rows = store.journal.events.keys().reversed().filter_map(id => row_of(id))
  live columns = [
    column("note", "Note"),
    column("date", "Date"),
    column("order", "Order", filter: true),
    column("supplier", "Supplier", filter: true),
    column("items", "Items", cell_class: "wrap"),
    column("received", "Pieces received"),
    column("rejected", "Pieces rejected"),
  ]
  live table = data_table.table(@rows, row => "{row.id}", @columns)

  <title>"Deliveries · Matchbook"</title>
  <header>
    <hgroup>
      <h1>"Deliveries"</h1><p>"New pieces go first to the invoice that has waited longest."</p>
    </hgroup>
    <button class="primary" on.click={commands.run(:new_delivery)}>
      <Icon name={icons.plus}/>"Enter a delivery"
    </button>
  </header>
  <section class="card">
    <DataTable table={@table} label="Deliveries" empty="Nothing has been delivered yet.">
      view cell(row, field) {
        match field {
          "note" => <button class="plain row-link code" on.click={commands.open(:delivery(row.id))}>
            {row.note}
          </button>
          "received" => <Count pieces={row.received}/>
          "rejected" => <Count pieces={row.rejected}/>
          else => "{@table.cell_text(row, field)}"
        }
      }
    </DataTable>
  </section>
}
