// One posted invoice, with its lines, its holds and what can be done about them.
import icons { Icon }
import router
import extra/data_table
import widgets/dialog
import widgets/toasts
import ../acts
import ../commands
import ../layout { Layout }
import ../parts/credit_notes { CreditNotes }
import ../parts/deductions { Deductions }
import ../parts/figures { Missing, StandingTotals, every_row }
import ../parts/holds { DuplicateAlert }
import ../parts/line_rows { LineCell, LineRow, line_columns }
import ../parts/workings { Workings }
import ../rules/books { Standing }
import ../rules/changes { refuse_if_credited }
import ../rules/draft { Draft, KeyedLine }
import ../rules/money { dollars }
import ../rules/releases { Release }
import ../rules/runs { Run }
import ../rules/verdict { Verdict }
import ../store

pub view InvoiceScreen(id: Int) at "/invoices/{id}" in Layout {
  if store.books.standings.get(id) is some(standing) {
    <Posted standing={standing}/>
  } else {
    <Missing what="That invoice"/>
  }
}

view Posted(standing: Standing) {
  var chosen: Size = 0
  live verdict = standing.verdict
  live invoice = standing.verdict.invoice
  live run = store.run_for([@verdict.id])
  live line = @invoice.lines.get(@chosen) else @invoice.lines.first()

  <title>"{@invoice.number} · Matchbook"</title>
  <header>
    <hgroup>
      <h1>"Invoice {@invoice.number}"</h1>
      <p>"{@invoice.supplier}, {@invoice.date}"</p>
    </hgroup>
    <Actions standing={standing} run={@run}/>
  </header>
  <section class="card stack">
    <DuplicateAlert ledger={store.books.ledger} verdict={@verdict}/>
    <Deductions title="If you record this as paid" run={@run}/>
    <Lines verdict={@verdict} chosen={edit @chosen}/>
    <StandingTotals standing={standing}/>
  </section>
  if @verdict.credited() > 0 { <CreditNotes id={@verdict.id} invoice={@invoice}/> }
  <Workings
    ledger={store.books.ledger}
    verdict={@verdict}
    order={@line?.order else ""}
    item={@line?.item else ""}
  />
}

view Lines(verdict: Verdict, edit chosen: Size) {
  live rows = List.filled_by(verdict.lines.size, at => {
    LineRow.of(at, KeyedLine.of(verdict.lines[at].line), store.journal.orders, verdict.lines[at])
  })

  live columns = line_columns(is_credited: verdict.credited() > 0)
  live table = data_table.table(@rows, row => "{row.position}", @columns, query: every_row())

  <data_table.Table table={@table} label="Invoice lines" class="posted-lines">
    view cell(row, field) {
      if field == "order" {
        <button
          class="plain row-link"
          aria-label="Show line {row.position + 1}, on {row.order}"
          aria-current={if row.position == @chosen { "true" }}
          on.click={@chosen = row.position}
        >
          {row.order}
        </button>
      } else {
        <LineCell row={row} field={field}/>
      }
    }
  </data_table.Table>
}

view Actions(standing: Standing, run: Run) {
  live id = standing.verdict.id
  live number = standing.verdict.invoice.number

  fn remove() {
    if acts.attempt(:remove(@id), "removing {@number}", "Removed {@number}.") {
      router.push("/invoices")
    }
  }

  <div class="row">
    if standing.paid == 0 {
      <button class="ghost" on.click={remove()}><Icon name={icons.trash_2}/>"Remove"</button>
    }
    <button class="ghost" on.click={correct(standing.verdict)}>
      <Icon name={icons.pencil}/>"Correct"
    </button>
    <button class="ghost" aria-keyshortcuts="Alt+C" on.click={commands.run(:new_credit)}>
      <Icon name={icons.file_minus}/>"Enter a credit note"
    </button>
    if standing.verdict.suspicion is not none {
      <button on.click={release(@number, @id)}>"Not a duplicate"</button>
    } else {
      <button class="primary" disabled={standing.due() == 0} on.click={acts.pay([@id])}>
        if standing.due() == 0 {
          "Nothing to pay"
        } else {
          "Record {dollars(run.amount())} as paid"
        }
      </button>
    }
  </div>
}

action release(number: Text, id: Int) {
  skip if running

  decision = Release.of(store.books.ledger, id) else return
  detail = "It will draw on deliveries and become payable like any other invoice."
  if not await dialog.confirm("Is {number} a different invoice?", detail, accept: "Release it") {
    return
  }

  // If another tab has let it join the queue meanwhile, a release would cost it that turn.
  if Release.of(store.books.ledger, id) is none {
    return toasts.show("{number} is no longer held as a duplicate.")
  }

  acts.attempt(:enter(:release(decision)), "releasing {number}", "Released {number}.")
}

action correct(verdict: Verdict) {
  skip if running

  refuse_if_credited(store.journal, verdict.id) catch refusal { return acts.show_refusal(refusal) }
  if store.draft.corrects != verdict.id {
    if not await acts.may_replace_draft() { return }
    store.set_draft(Draft.of(verdict.invoice, verdict.id), "opening {verdict.invoice.number}")
  }

  router.push("/")
}
