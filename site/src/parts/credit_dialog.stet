// Enters or corrects a credit note, and shows the figures that it would leave.
import widgets/toasts
import ../rules/books { Standing }
import ../rules/changes { Change, foresee, lowered_other }
import ../rules/credit_form { CreditForm, CreditRow }
import ../rules/delivery_form { Clearance, clearances }
import ../rules/documents { BoxSize, CreditNote, Invoice, Line }
import ../rules/ledger { box_size_of }
import ../rules/money { dollars }
import ../rules/refusal { Counted, Refusal, Slip, refuse_if_changed }
import ../rules/wording { rate_text }
import ../store
import ./date_field { DateField }
import ./delivery_dialog { Clearances, are_further_pieces }
import ./figures { ReasonBadge, StandingTotals }
import ./form_dialog { FormDialog, KeyedForm }

// `others` are the other invoices that would have more or less payable.
type Preview = blank | refused(message: Text) | figures(standing: Standing, others: List<Clearance>)

// `invoice` is the invoice `id` as it was when this opened. `corrects` is the id of a credit note
// that has been entered already.
pub view CreditDialog(id: Int, invoice: Invoice, corrects: Int?, on.close) {
  var opened = saved(corrects)
  var entry =
    @opened.map(note => CreditForm.of(note, invoice)) else CreditForm.blank(invoice, store.today())
  var untouched = @entry
  var problem = ""
  live foreseen = preview(@entry, id, invoice, corrects)

  fn commit(change: Change, deed: Str, news: Str, further_to: [Counted] = []) {
    refuse_if_changed(@opened, saved(corrects))
    refuse_if_changed(invoice, store.journal.invoice(id))
    store.commit(change, deed, further_to: further_to)
    toasts.show(news, kind: :success)
  }

  // Another tab may change the books while the question is open, so a yes starts the checks again.
  fn save() {
    @problem = ""
    var further_to = List<Counted>()
    loop {
      _ = {
        note = @entry.note(id)
        commit(
          change_for(note, corrects),
          "entering {note.number}",
          "Entered {note.number}.",
          further_to: further_to,
        )
      } catch e {
        match e {
          Refusal(:counted_already(counts)) => {
            if not await are_further_pieces(counts) { return }
            further_to = counts
            continue
          }
          Refusal(refusal) => @problem = refusal.message()
          Slip(slip) => @problem = slip.message
        }

        return
      }

      return await on.close()
    }
  }

  fn remove(note: Int) {
    number = copy @untouched.number
    commit(:remove(note), "removing {number}", "Removed {number}.") catch refusal {
      @problem = refusal.message()
      return
    }

    on.close()
  }

  <FormDialog label="Credit note" has_changes={@entry != @untouched} on.close={on.close()}>
    <KeyedForm on.save={await save()} on.input={@problem = ""}>
      <h2>
        if corrects is none { "Enter a credit note" } else { "Correct a credit note" }
        " on {invoice.number}"
      </h2>
      <div class="fields">
        <label>"Credit note number" <input autocomplete="off" value={edit @entry.number}/></label>
        <label>"Date" <DateField date={edit @entry.date}/></label>
        <label>
          "Printed total"
          <input class="numeric" inputmode="decimal" autocomplete="off" value={edit @entry.total}/>
        </label>
      </div>
      <div class="field-rows tallies credit-rows">
        <div class="headings" aria-hidden="true">
          <span>"Line"</span>
          <span>"Quantity"</span>
          <span>"Unit"</span>
          <span>"Amount"</span>
          <span>"Went back"</span>
        </div>
        for position, line in invoice.lines key position {
          <RowFields
            number={position + 1}
            line={line}
            box_size={box_size_of(store.books.ledger.accounts, invoice.supplier, line)}
            row={edit @entry.rows[position]}
          />
        }
      </div>
      if @problem.is_empty() {
        <Foreseen preview={@foreseen}/>
      } else {
        <p class="alert danger" role="alert">{@problem}</p>
      }
      <footer>
        if corrects is some(note) {
          <button type="button" class="ghost remove" on.click={remove(note)}>
            "Remove credit note"
          </button>
        }
        <button type="button" class="ghost" on.click={on.close()}>"Cancel"</button>
        <button class="primary">"Save credit note"</button>
      </footer>
    </KeyedForm>
  </FormDialog>
}

fn saved(id: Int?) -> CreditNote? { store.journal.credit_note(try id) }

fn change_for(note: CreditNote, corrects: Int?) -> Change {
  if corrects is some(id) { :correct(id, :credit(note)) } else { :enter(:credit(note)) }
}

// This needs only the rows, so the figures show before the printed total has been keyed.
fn preview(entry: CreditForm, id: Int, invoice: Invoice, corrects: Int?) -> Preview {
  if store.journal.invoice(id) != invoice { return :refused(Refusal.changed_elsewhere.message()) }
  lines = entry.lines() catch _ { return :blank }
  if lines.is_empty() { return :blank }
  date = entry.date else store.opened_on
  note = CreditNote { invoice: id, number: entry.number.trim(), date, lines }
  after = foresee(store.journal, change_for(note, corrects)) catch refusal {
    return :refused(refusal.message())
  }

  if corrects is none and lowered_other(store.books, after, id) is some(refusal) {
    return :refused(refusal.message())
  }

  :figures(after.standings[id], clearances(store.books, after).filter(it => it.id != id))
}

view RowFields(number: Int, line: Line, box_size: BoxSize?, edit row: CreditRow) {
  <div>
    <span>
      "{number}. " <span class="code">{line.item}</span> " on {line.order}"
      <small class="muted">
        "{line.quantity.with_commas()} at {rate_text(line.price, line.unit)}, {dollars(line.amount())}"
      </small>
    </span>
    <input
      class="numeric"
      inputmode="numeric"
      autocomplete="off"
      aria-label="Quantity {number}"
      value={edit @row.quantity}
    />
    <select aria-label="Unit {number}" value={edit @row.unit}>
      if box_size is some(size) {
        <option value="box">"boxes of {size}"</option>
        <option value="piece">"pieces"</option>
      } else {
        <option value={line.unit.name}>
          if line.unit == :box { "boxes" } else { "pieces" }
        </option>
      }
    </select>
    <input
      class="numeric"
      inputmode="decimal"
      autocomplete="off"
      aria-label="Amount {number}"
      value={edit @row.amount}
    />
    // Another tab may take a ticked line off its order, and the tick can then still be cleared.
    <input
      type="checkbox"
      aria-label="Went back {number}"
      disabled={box_size is none and not @row.went_back}
      checked={edit @row.went_back}
    />
  </div>
}

view Foreseen(preview: Preview) {
  match preview {
    :blank => <p class="muted">
      "Key a line’s amount to see what it would leave. A lower price needs no quantity. "
      "Tick “Went back” for returned pieces, unless their delivery already has them as rejected."
    </p>
    :refused(message) => <p class="alert warning" role="status">{message}</p>
    :figures(standing, others) => {
      <div class="stack foreseen" role="status">
        <h3>"Once it’s saved"</h3>
        <StandingTotals standing={standing}/>
        if standing.verdict.held() > 0 {
          <span class="badges">
            for reason in standing.verdict.reasons() key reason.name {
              <ReasonBadge reason={reason}/>
            }
          </span>
        }
      </div>
      if not others.is_empty() { <Clearances cleared={others}/> }
    }
  }
}
