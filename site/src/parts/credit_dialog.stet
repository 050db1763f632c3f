// Enters or corrects a credit note, and shows the figures that it would leave.
import ../rules/books { Standing }
import ../rules/changes { Change, foresee }
import ../rules/clearance { Clearance, clearances }
import ../rules/credit_form { CreditForm, CreditRow }
import ../rules/documents { BoxSize, CreditNote, Invoice, Line }
import ../rules/ledger { box_size_of }
import ../rules/money { dollars }
import ../rules/refusal { Refusal }
import ../rules/wording { rate_text }
import ../store
import ./clearance_list { Clearances }
import ./date_field { DateField }
import ./figures { ReasonBadge, StandingTotals }
import ./form_dialog { FormDialog, KeyedForm }
import ./saving { Filled }

// `others` are the other invoices that would have more or less payable.
type Preview = blank | refused(message: Text) | figures(standing: Standing, others: List<Clearance>)

// `invoice` is the invoice `id` as it was when this opened. `corrects` is the id of a credit note
// that has been entered already.
pub view CreditDialog(id: Int, invoice: Invoice, corrects: Int?, on.close) {
  live saver = saving.saver(corrects, rests_on: id, on.close: await on.close())
  var entry = match @saver.opened {
    some(:credit(note)) => CreditForm.of(note, invoice)
    else => CreditForm.blank(invoice, store.today())
  }

  var untouched = @entry
  live foreseen = preview(@entry, id, invoice, corrects)

  fn read_form() -> Filled {
    note = @entry.note(id)
    Filled { paper: :credit(note), number: note.number }
  }

  <FormDialog label="Credit note" has_changes={@entry != @untouched} on.close={on.close()}>
    <KeyedForm on.save={await @saver.save(() => read_form())} on.input={@saver.clear_problem()}>
      <h2>
        if corrects is none { "Enter a credit note" } else { "Correct a credit note" }
        " on {invoice.number}"
      </h2>
      <div class="fields">
        <label>"Credit note number" <input autocomplete="off" value={edit @entry.number}/></label>
        <label>"Date" <DateField date={edit @entry.date}/></label>
        <label>
          "Printed total"
          <input class="numeric" inputmode="decimal" autocomplete="off" value={edit @entry.total}/>
        </label>
      </div>
      <div class="field-rows tallies credit-rows">
        <div class="headings" aria-hidden="true">
          <span>"Line"</span>
          <span>"Quantity"</span>
          <span>"Unit"</span>
          <span>"Amount"</span>
          <span>"Went back"</span>
        </div>
        for position, line in invoice.lines key position {
          <RowFields
            number={position + 1}
            line={line}
            box_size={box_size_of(store.books.ledger.accounts, invoice.supplier, line)}
            row={edit @entry.rows[position]}
          />
        }
      </div>
      if @saver.problem is some(problem) {
        <p class="alert danger" role="alert">{problem}</p>
      } else {
        <Foreseen preview={@foreseen}/>
      }
      <footer>
        if corrects is some(note) {
          <button
            type="button"
            class="ghost remove"
            on.click={@saver.remove(note, @untouched.number)}
          >
            "Remove credit note"
          </button>
        }
        <button type="button" class="ghost" on.click={on.close()}>"Cancel"</button>
        <button class="primary">"Save credit note"</button>
      </footer>
    </KeyedForm>
  </FormDialog>
}

// This needs only the rows, so the figures show before the printed total has been keyed.
fn preview(entry: CreditForm, id: Int, invoice: Invoice, corrects: Int?) -> Preview {
  if store.journal.invoice(id) != invoice { return :refused(Refusal.changed_elsewhere.message()) }
  lines = entry.lines() catch _ { return :blank }
  if lines.is_empty() { return :blank }
  date = entry.date else store.opened_on
  note = CreditNote { invoice: id, number: entry.number.trim(), date, lines }
  match foresee(store.journal, store.books, Change.saving(:credit(note), corrects)) {
    :accepted(after) =>
      :figures(after.standings[id], clearances(store.books, after).filter(it => it.id != id))
    :refused(refusal, _) => :refused(refusal.message())
  }
}

view RowFields(number: Int, line: Line, box_size: BoxSize?, edit row: CreditRow) {
  <div>
    <span>
      "{number}. " <span class="code">{line.item}</span> " on {line.order}"
      <small class="muted">
        "{line.quantity.with_commas()} at {rate_text(line.price, line.unit)}, {dollars(line.amount())}"
      </small>
    </span>
    <input
      class="numeric"
      inputmode="numeric"
      autocomplete="off"
      aria-label="Quantity {number}"
      value={edit @row.quantity}
    />
    <select aria-label="Unit {number}" value={edit @row.unit}>
      if box_size is some(size) {
        <option value="box">"boxes of {size}"</option>
        <option value="piece">"pieces"</option>
      } else {
        <option value={line.unit.name}>
          if line.unit == :box { "boxes" } else { "pieces" }
        </option>
      }
    </select>
    <input
      class="numeric"
      inputmode="decimal"
      autocomplete="off"
      aria-label="Amount {number}"
      value={edit @row.amount}
    />
    // Another tab may take a ticked line off its order, and the tick can then still be cleared.
    <input
      type="checkbox"
      aria-label="Went back {number}"
      disabled={box_size is none and not @row.is_return}
      checked={edit @row.is_return}
    />
  </div>
}

view Foreseen(preview: Preview) {
  match preview {
    :blank => <p class="muted">
      "Key a line’s amount to see what it would leave. A lower price needs no quantity. "
      "Tick “Went back” for returned pieces, unless their delivery already has them as rejected."
    </p>
    :refused(message) => <p class="alert warning" role="status">{message}</p>
    :figures(standing, others) => {
      <div class="stack foreseen" role="status">
        <h3>"Once it’s saved"</h3>
        <StandingTotals standing={standing}/>
        if standing.verdict.held() > 0 {
          <span class="badges">
            for reason in standing.verdict.reasons() key reason.name {
              <ReasonBadge reason={reason}/>
            }
          </span>
        }
      </div>
      if not others.is_empty() { <Clearances cleared={others}/> }
    }
  }
}
