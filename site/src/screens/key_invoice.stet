// The main screen, where an invoice is keyed and matched as it goes.
import ../layout { Layout }
import ../parts/figures { Totals }
import ../parts/line_grid { LineGrid }
import ../rules/trial { try_out }
import ../store

pub view KeyInvoice() at "/" in Layout {
  live trial = try_out(store.journal, store.books, store.draft, store.opened_on)
  live sheet = line_grid.sheet(
    @trial.verdict,
    on.finish: Window.focus("post"),
    on.back_out: Window.focus("total"),
  )

  <title>"Key an invoice · Matchbook"</title>
  <section class="card">
    <LineGrid sheet={@sheet}/>
    <Totals
      paid={@trial.paid}
      due={@trial.verdict.payable() - @trial.paid}
      held={@trial.verdict.held()}
    />
  </section>
}
