// Enters or corrects a delivery note, and shows which holds it will clear.
import ../rules/changes { Change, foresee }
import ../rules/clearance { Clearance, clearances }
import ../rules/delivery_form { DeliveryForm, Tally, blank_tallies }
import ../rules/documents { Delivery, Item, Order }
import ../rules/journal { Event }
import ../rules/money { dollars }
import ../rules/refusal { Slip }
import ../rules/stock { Stock }
import ../rules/wording { pieces_text }
import ../store
import ./clearance_list { Clearances }
import ./date_field { DateField }
import ./form_dialog { FormDialog, KeyedForm }
import ./saving { Filled }

// `corrects` is the id of a delivery that has been entered already.
pub view DeliveryDialog(first_order: Str = "", corrects: Int? = none, on.close) {
  live saver = saving.saver(corrects, on.close: await on.close())
  var number: Text = if @saver.opened is some(:delivery(it)) { it.order } else { first_order }
  var entry = first_entry(@number, @saver.opened)
  var untouched = @entry
  live account = store.books.ledger.accounts.get(@number)
  live cleared = if @account is some(found) { preview(@entry, found.order, corrects) } else { none }

  fn choose(order: Str) {
    @number = order
    @entry.tallies = first_entry(order, none).tallies
  }

  fn read_form() -> Filled {
    // This comes first, since what another tab changed may be why the form can't be read.
    @saver.refuse_if_stale()
    order = @account?.order else fail Slip { message: "Choose the order." }
    delivery = @entry.delivery(order)
    amount = (@cleared else []).sum(it => it.amount)
    news = if amount > 0 { " It clears {dollars(amount)} of holds." } else { "" }
    Filled { paper: :delivery(delivery), number: delivery.note, news }
  }

  <FormDialog label="Delivery" has_changes={@entry != @untouched} on.close={on.close()}>
    <KeyedForm on.save={await @saver.save(() => read_form())} on.input={@saver.clear_problem()}>
      <h2>
        if corrects is none { "Enter a delivery" } else { "Correct a delivery" }
      </h2>
      <div class="fields">
        <OrderSelect number={@number} is_fixed={corrects is not none} on.choose={choose(value)}/>
        <label>
          "Delivery note"
          <input
            autocomplete="off"
            autofocus={not first_order.is_empty()}
            value={edit @entry.note}
          />
        </label>
        <label>"Date" <DateField date={edit @entry.date}/></label>
      </div>
      if @account is some(account) {
        <div class="field-rows tallies">
          <div class="headings" aria-hidden="true">
            <span>"Item"</span>
            <span>"Received"</span>
            <span>"Unit"</span>
            <span>"Pieces rejected"</span>
          </div>
          for at, tally in @entry.tallies {
            place = account.order.place_of(tally.item) else continue
            <TallyRow
              item={account.order.items[place]}
              stock={account.stocks[place]}
              tally={edit @entry.tallies[at]}
            />
          }
        </div>
      }
      if @saver.problem is some(problem) {
        <p class="alert danger" role="alert">{problem}</p>
      } else if @cleared is some(cleared) {
        <Clearances cleared={cleared}/>
      }
      <footer>
        if corrects is some(id) {
          <button type="button" class="ghost remove" on.click={@saver.remove(id, @untouched.note)}>
            "Remove delivery"
          </button>
        }
        <button type="button" class="ghost" on.click={on.close()}>"Cancel"</button>
        <button class="primary">"Save delivery"</button>
      </footer>
    </KeyedForm>
  </FormDialog>
}

fn first_entry(number: Str, opened: Event?) -> DeliveryForm {
  blank = DeliveryForm { note: "", date: store.today(), tallies: [] }
  order = store.books.ledger.accounts.get(number)?.order else return blank
  some(:delivery(delivery)) = opened
    else return DeliveryForm { ..blank, tallies: blank_tallies(order) }
  DeliveryForm.of(delivery, order)
}

// This needs only the quantities. It's none while there are none, or while they'd be refused.
fn preview(entry: DeliveryForm, order: Order, corrects: Int?) -> List<Clearance>? {
  receipts = entry.receipts(order) catch _ { return none }
  if receipts.is_empty() { return none }
  delivery = Delivery {
    note: entry.note,
    order: order.number,
    date: entry.date else store.opened_on,
    receipts,
  }

  change = Change.saving(:delivery(delivery), corrects)
  :accepted(after) = foresee(store.journal, store.books, change) else return none
  clearances(store.books, after)
}

view OrderSelect(number: Str, is_fixed: Bool, on.choose: Text) {
  <label>
    "Order"
    <select disabled={is_fixed} value={number} on.change={on.choose(value)}>
      <option value="">
        if store.journal.orders.is_empty() { "Enter an order first" } else { "Choose…" }
      </option>
      for order in store.journal.orders.reversed() key order.number {
        <option value={order.number}>"{order.number}, {order.supplier}"</option>
      }
    </select>
  </label>
}

view TallyRow(item: Item, stock: Stock, edit tally: Tally) {
  live to_come = max(0, stock.ordered - stock.good_in_lots())

  <div>
    <span>
      <span class="code">{item.code}</span> " {item.name}"
      <small class="muted">"{pieces_text(@to_come)} still to come"</small>
    </span>
    <input
      class="numeric"
      inputmode="numeric"
      autocomplete="off"
      aria-label="{item.code} received"
      value={edit @tally.received}
    />
    <select aria-label="{item.code} unit" value={edit @tally.unit}>
      <option value="box">"boxes of {item.box_size}"</option>
      <option value="piece">"pieces"</option>
    </select>
    <input
      class="numeric"
      inputmode="numeric"
      autocomplete="off"
      aria-label="{item.code} rejected"
      value={edit @tally.rejected}
    />
  </div>
}
