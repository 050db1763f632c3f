// What can be paid now, and what has been.
import browser
import icons { Icon }
import extra/data_table { column }
import ../acts
import ../layout { Layout }
import ../parts/deductions { Debts, Deductions }
import ../parts/figures { Amount, every_row }
import ../rules/money { dollars }
import ../rules/runs { Run, debts_of, runs_of }
import ../store
import ./invoices { InvoiceCell, invoice_rows }

pub view Payments() at "/payments" in Layout {
  live rows = invoice_rows().filter(row => row.due > 0)
  live columns = [
    column("number", "Invoice"),
    column("supplier", "Supplier"),
    column("date", "Date"),
    column("held", "Still held"),
    column("due", "Payable now"),
  ]
  live table = data_table.table(
    @rows,
    row => "{row.id}",
    @columns,
    query: every_row(),
    default_sort: "date",
    selectable: true,
  )
  live ticked = @table.selected_rows()
  live whole_run = store.run_for(@rows.map(row => row.id))
  live ticked_run = store.run_for(@ticked.map(row => row.id))
  live debts = debts_of(store.books)

  // The ticked invoices have a button of their own, or a double click would go on to pay the rest.
  fn pay(chosen: List<Int>) {
    acts.pay(chosen)
    @table.clear_selection()
  }

  <title>"Payments · Matchbook"</title>
  <header>
    <hgroup>
      <h1>"Payments"</h1><p>"This is a record of what you’ve paid. No money is moved from here."</p>
    </hgroup>
    <button class="primary" disabled={@rows.is_empty()} on.click={pay(@rows.map(row => row.id))}>
      if @rows.is_empty() {
        "Nothing to pay"
      } else {
        "Record all {dollars(@whole_run.amount())} as paid"
      }
    </button>
  </header>
  <div class="panels">
    <section class="card stack payable">
      <div class="row">
        <h2>"Payable now"</h2>
        <button
          class="small end"
          disabled={@ticked.is_empty()}
          on.click={pay(@ticked.map(row => row.id))}
        >
          if @ticked.is_empty() {
            "Tick to pay only some"
          } else {
            "Record the ticked {dollars(@ticked_run.amount())}"
          }
        </button>
      </div>
      <data_table.Table
        table={@table}
        label="Payable now"
        empty="Nothing is payable. Held amounts appear here as they clear."
      >
        view cell(row, field) { <InvoiceCell row={row} field={field}/> }
      </data_table.Table>
    </section>
    <div class="stack">
      if not @debts.is_empty() {
        <section class="card stack">
          <h2>"Owed back"</h2>
          <p class="muted">"It’s deducted from the next run that pays that supplier."</p>
          <Debts debts={@debts}/>
          <Deductions title="If you record the ticked" run={@ticked_run}/>
          <Deductions title="If you record all" run={@whole_run}/>
        </section>
      }
      <section class="card stack">
        <h2>"Paid"</h2>
        if store.journal.payments.is_empty() {
          <p class="muted">"No payment has been recorded."</p>
        }
        for run in runs_of(store.journal.payments) { <PaidRun run={run}/> }
      </section>
    </div>
  </div>
}

view PaidRun(run: Run) {
  live name = "{dollars(run.amount())} on {run.date}"

  <div class="run">
    <div class="row">
      <h3>{@name}</h3>
      <button
        class="ghost small end"
        aria-label="Download {@name}"
        on.click={Files.download(File([run.csv()], "payments-{run.date}-{run.id}.csv"))}
      >
        <Icon name={icons.download}/>"CSV"
      </button>
      <button class="ghost small" aria-label="Take back {@name}" on.click={take_back(run, @name)}>
        "Take back"
      </button>
    </div>
    <ul>
      for payment in run.payments key payment.invoice {
        <li>
          <a href="/invoices/{payment.invoice}">{payment.number}</a>
          <span class="muted">{payment.supplier}</span>
          <Amount amount={payment.amount}/>
        </li>
      }
    </ul>
  </div>
}

action take_back(run: Run, name: Text) {
  skip if running

  if await acts.may_take_back(name, run.payments) {
    acts.attempt(:cancel_run(run.id), "taking back {name}", "Took back {name}.")
  }
}
