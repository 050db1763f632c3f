// The list of an invoice's credit notes.
import fields
import time { Date }
import extra/data_table { column }
import ../commands
import ../rules/documents { CreditLine, Invoice }
import ../rules/money { Money, dollars }
import ../rules/wording { pieces_text }
import ../store
import ./figures { Amount, every_row }

data NoteRow { id: Int, number: Text, date: Date, lines: Text, total: Money }

NoteRow is fields.Fields

fn rows_for(id: Int, invoice: Invoice) -> List<NoteRow> {
  store.journal.events.filter_map((paper, event) => {
    :credit(note) = event else return none
    if note.invoice != id { return none }
    lines = note.lines.map(line => describe(line, invoice)).join("; ")
    NoteRow { id: paper, number: note.number, date: note.date, lines, total: note.total() }
  })
}

fn describe(line: CreditLine, invoice: Invoice) -> Text {
  what = match line.portion {
    some(it) if it.unit == :box => "for {it.quantity.with_noun("box", "boxes")}"
    some(it) => "for {pieces_text(it.quantity)}"
    none => "off the price"
  }

  fate = if line.is_return() { " that went back" } else { "" }
  "Line {line.position + 1}, {invoice.lines[line.position].item}: {dollars(line.amount)} {what}{fate}"
}

pub view CreditNotes(id: Int, invoice: Invoice) {
  live rows = rows_for(id, invoice)
  live columns = [
    column("number", "Number"),
    column("date", "Date"),
    column("lines", "Credits", sortable: false, cell_class: "wrap"),
    column("total", "Total"),
  ]
  live table = data_table.table(@rows, row => "{row.id}", @columns, query: every_row())

  <section class="card stack credit-notes">
    <h2>"Credit notes"</h2>
    <data_table.Table table={@table} label="Credit notes">
      view cell(row, field) {
        match field {
          "number" => <button
            class="plain row-link code"
            on.click={commands.open(:credit(id, invoice, row.id))}
          >
            {row.number}
          </button>
          "date" => "{row.date}"
          "total" => <Amount amount={row.total}/>
          else => "{row.lines}"
        }
      }
    </data_table.Table>
  </section>
}
