// Every invoice that has been posted.
import fields
import time { Date }
import extra/data_table { Column, DataTable, column }
import ../layout { Layout }
import ../parts/figures { Amount, ReasonBadge, Totals }
import ../rules/books { Standing }
import ../rules/money { Money }
import ../store

pub data InvoiceRow {
  id: Int,
  number: Text,
  supplier: Text,
  date: Date,
  total: Money,
  credited: Money,
  paid: Money,
  due: Money,
  held: Money,
  owed_back: Money,
  status: Text,
}

pub InvoiceRow is fields.Fields

fn row_of(standing: Standing) -> InvoiceRow {
  verdict = standing.verdict
  InvoiceRow {
    id: verdict.id,
    number: verdict.invoice.number,
    supplier: verdict.invoice.supplier,
    date: verdict.invoice.date,
    total: verdict.invoice.total(),
    credited: verdict.credited(),
    paid: standing.paid,
    due: standing.due(),
    held: verdict.held(),
    owed_back: standing.owed_back(),
    status: if verdict.held() > 0 {
      "Held"
    } else if standing.due() > 0 {
      "Ready to pay"
    } else if standing.owed_back() > 0 {
      "Owed back"
    } else if standing.paid == 0 and verdict.credited() > 0 {
      "Credited"
    } else {
      "Paid"
    },
  }
}

// The newest comes first.
pub fn invoice_rows() -> List<InvoiceRow> {
  store.books.standings.map((_, it) => row_of(it)).reversed()
}

fn invoice_columns(is_any_credited: Bool, is_any_owed_back: Bool) -> List<Column> {
  var columns: List<Column> = [
    column("number", "Invoice"),
    column("supplier", "Supplier", filter: true),
    column("date", "Date"),
    column("total", "Total"),
  ]
  if is_any_credited { columns.push(column("credited", "Credited")) }
  columns += [column("paid", "Paid"), column("due", "Payable now"), column("held", "Held")]
  if is_any_owed_back { columns.push(column("owed_back", "Owed back")) }
  columns + [column("status", "Status", filter: true, cell_class: "wrap")]
}

pub view Invoices() at "/invoices" in Layout {
  live rows = invoice_rows()
  live credited = store.books.credited()
  live owed_back = store.books.owed_back()
  live columns = invoice_columns(@credited > 0, @owed_back > 0)
  live table = data_table.table(@rows, row => "{row.id}", @columns)

  <title>"Invoices · Matchbook"</title>
  <header>
    <hgroup><h1>"Invoices"</h1><p>"Each is matched again whenever a delivery comes in."</p></hgroup>
  </header>
  <section class="card">
    <Totals
      paid={@rows.sum(row => row.paid)}
      due={store.books.due()}
      held={store.books.held()}
      credited={@credited}
      owed_back={@owed_back}
    />
  </section>
  <section class="card">
    <DataTable table={@table} label="Invoices" empty="No invoices have been posted yet.">
      view cell(row, field) { <InvoiceCell row={row} field={field}/> }
    </DataTable>
  </section>
}

pub view InvoiceCell(row: InvoiceRow, field: Str) {
  match field {
    "number" => <a class="row-link code" href="/invoices/{row.id}">{row.number}</a>
    "supplier" => "{row.supplier}"
    "date" => "{row.date}"
    "total" => <Amount amount={row.total}/>
    "credited" => <Amount amount={row.credited}/>
    "paid" => <Amount amount={row.paid}/>
    "due" => <Amount amount={row.due} tone="success"/>
    "held" => <Amount amount={row.held} tone="warning"/>
    "owed_back" => <Amount amount={row.owed_back} tone="danger"/>
    else => <Status row={row}/>
  }
}

view Status(row: InvoiceRow) {
  live reasons = store.books.standings.get(row.id)?.verdict.reasons() else []

  <span class="badges">
    if @reasons.is_empty() {
      <span class="badge" class.success={row.due > 0}>{row.status}</span>
    }
    for reason in @reasons key reason.name { <ReasonBadge reason={reason}/> }
  </span>
}
