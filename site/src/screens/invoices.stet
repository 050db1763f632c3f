// Every invoice that has been posted.
import fields
import time { Date }
import extra/data_table { DataTable, column }
import ../layout { Layout }
import ../parts/figures { Amount, ReasonBadge, Totals }
import ../rules/books { Standing }
import ../rules/money { Money }
import ../store

pub data InvoiceRow {
  id: Int,
  number: Text,
  supplier: Text,
  date: Date,
  total: Money,
  paid: Money,
  due: Money,
  held: Money,
  status: Text,
}

pub InvoiceRow is fields.Fields

fn row_of(standing: Standing) -> InvoiceRow {
  verdict = standing.verdict
  InvoiceRow {
    id: verdict.id,
    number: verdict.invoice.number,
    supplier: verdict.invoice.supplier,
    date: verdict.invoice.date,
    total: verdict.invoice.total(),
    paid: standing.paid,
    due: standing.due(),
    held: verdict.held(),
    status: if verdict.held() > 0 {
      "Held"
    } else if standing.due() > 0 {
      "Ready to pay"
    } else {
      "Paid"
    },
  }
}

// The newest comes first.
pub fn invoice_rows() -> List<InvoiceRow> {
  store.books.standings.map((_, it) => row_of(it)).reversed()
}

pub view Invoices() at "/invoices" in Layout {
  live rows = invoice_rows()
  live columns = [
    column("number", "Invoice"),
    column("supplier", "Supplier", filter: true),
    column("date", "Date"),
    column("total", "Total"),
    column("paid", "Paid"),
    column("due", "Payable now"),
    column("held", "Held"),
    column("status", "Status", filter: true, cell_class: "wrap"),
  ]
  live table = data_table.table(@rows, row => "{row.id}", @columns)

  <title>"Invoices · Matchbook"</title>
  <header>
    <hgroup><h1>"Invoices"</h1><p>"Each is matched again whenever a delivery comes in."</p></hgroup>
  </header>
  <section class="card">
    <Totals paid={@rows.sum(row => row.paid)} due={store.books.due()} held={store.books.held()}/>
  </section>
  <section class="card">
    <DataTable table={@table} label="Invoices" empty="No invoices have been posted yet.">
      view cell(row, field) { <InvoiceCell row={row} field={field}/> }
    </DataTable>
  </section>
}

pub view InvoiceCell(row: InvoiceRow, field: Str) {
  match field {
    "number" => <a class="row-link code" href="/invoices/{row.id}">{row.number}</a>
    "supplier" => "{row.supplier}"
    "date" => "{row.date}"
    "total" => <Amount amount={row.total}/>
    "paid" => <Amount amount={row.paid}/>
    "due" => <Amount amount={row.due} tone="success"/>
    "held" => <Amount amount={row.held} tone="warning"/>
    else => <Status row={row}/>
  }
}

view Status(row: InvoiceRow) {
  live reasons = store.books.standings.get(row.id)?.verdict.reasons() else []

  <span class="badges">
    if @reasons.is_empty() {
      <span class="badge" class.success={row.due > 0}>{row.status}</span>
    }
    for reason in @reasons key reason.name { <ReasonBadge reason={reason}/> }
  </span>
}
