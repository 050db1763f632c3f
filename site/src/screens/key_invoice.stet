// The main screen, where an invoice is keyed and matched as it goes.
import icons { Icon }
import router
import widgets/shortcuts { KeyCaps }
import widgets/toasts
import ../layout { Layout }
import ../parts/figures { Totals }
import ../parts/holds { DuplicateAlert }
import ../parts/invoice_header { InvoiceHeader }
import ../parts/keys { is_post_key }
import ../parts/line_grid { LineGrid }
import ../parts/line_sheet
import ../parts/sample_bar { SampleBar }
import ../parts/workings { Workings }
import ../rules/draft { Problem }
import ../rules/keying { order_at }
import ../rules/money { dollars }
import ../rules/refusal { Refusal }
import ../rules/trial { corrected_id, try_out }
import ../store

pub view KeyInvoice() at "/" in Layout {
  // A problem is only shown as an error once the clerk has tried to post.
  var has_tried = false
  live trial = try_out(store.journal, store.books, store.draft, store.opened_on)
  live corrected = corrected_id(store.journal, store.draft)
  live verb = if @corrected is none { "Post invoice" } else { "Post correction" }
  live problem = store.draft.problem()
  live sheet = line_sheet.sheet(
    @trial.verdict,
    on.finish: Window.focus("post"),
    on.back_out: Window.focus("total"),
    on.post: post(),
  )

  fn post() {
    @has_tried = true
    if @problem is some(problem) { return go_to_problem(problem) }
    (verdict, was_correction) = (copy @trial.verdict, @corrected is not none)
    store.post(copy store.draft) catch refusal {
      return toasts.show(refusal.message(), kind: :error)
    }

    outcome = "{dollars(verdict.payable())} payable, {dollars(verdict.held())} held"
    toasts.show("Posted {verdict.invoice.number}: {outcome}.", kind: :success)
    if was_correction { router.push("/invoices/{verdict.id}") } else { start_over() }
  }

  fn start_over() {
    @has_tried = false
    @sheet.go_to(0, :order)
    Window.focus("supplier")
  }

  fn go_to_problem(problem: Problem) {
    match problem {
      :no_supplier => Window.focus("supplier")
      :no_number => Window.focus("number")
      :no_date => {
        // Coming from another field starts the date again at its first part.
        Window.focus("number")
        Window.focus("date")
      }
      :no_total | :unbalanced(_, _) => Window.focus("total")
      :no_lines => @sheet.go_to(0, :order)
      :unfinished(row, field) => @sheet.go_to(row, field)
    }
  }

  <title>"Key an invoice · Matchbook"</title>
  <h1 class="sr-only">"Key an invoice"</h1>
  if store.journal.is_sample { <SampleBar on.load={@sheet.go_to(0, :quantity)}/> }
  <section class="card stack" on.keydown={if is_post_key(event) { post() }}>
    if @corrected is some(id) { <Correcting id={id} refusal={@trial.refusal}/> }
    <InvoiceHeader on.done={@sheet.go_to(store.draft.lines.size, :order)}/>
    <DuplicateAlert ledger={@trial.ledger} verdict={@trial.verdict}/>
    <LineGrid sheet={@sheet}/>
    <div class="outcome">
      <Totals
        paid={@trial.paid}
        due={@trial.verdict.payable() - @trial.paid}
        held={@trial.verdict.held()}
      />
      <div class="posting">
        <Readiness problem={@problem} is_error={@has_tried}/>
        <div class="row">
          <button
            class="ghost"
            disabled={store.draft.is_blank()}
            on.click={
              store.set_draft(store.blank_draft(), "clearing the grid")
              start_over()
            }
          >
            "Clear"
          </button>
          <button id="post" class="primary" aria-label={@verb} on.click={post()}>
            {@verb} <KeyCaps keys="mod+enter"/>
          </button>
        </div>
      </div>
    </div>
  </section>
  <Workings
    ledger={@trial.ledger}
    verdict={@trial.verdict}
    order={order_at(store.draft, @sheet.row)}
    item={store.draft.lines.get(@sheet.row)?.item else ""}
  />
}

view Correcting(id: Int, refusal: Refusal?) {
  <p class="alert correcting" class.danger={refusal is not none}>
    <span>
      "You’re correcting "
      <a href="/invoices/{id}">{store.journal.invoice(id)?.number else ""}</a> ". "
      {refusal?.message() else "It stays as it was until you post this."}
    </span>
  </p>
}

view Readiness(problem: Problem?, is_error: Bool) {
  <p id="readiness" role="status" class.danger={is_error and problem is not none}>
    match problem {
      some(found) => "{found.message()}"
      none => <span class="success">
        <Icon name={icons.check}/>" The lines add up to the printed total."
      </span>
    }
  </p>
}
