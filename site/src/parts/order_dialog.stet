// Enters an order, or amends one.
import icons { Icon }
import widgets/dialog
import widgets/toasts
import ../rules/changes { Change }
import ../rules/documents { Order }
import ../rules/keying { find_order }
import ../rules/order_form { ItemForm, OrderForm }
import ../rules/refusal { refuse_if_changed }
import ../rules/wording { explain_recounts }
import ../store
import ./form_dialog { FormDialog }
import ./saving { problem_in }
import ./supplier_field { SupplierField }

// With `is_new`, `number` is only a suggestion.
pub view OrderDialog(number: Str, is_new: Bool, on.close) {
  var opened = saved(number)
  var entry = @opened.map(order => OrderForm.of(order)) else OrderForm { number }
  var untouched = @entry
  var problem: Text? = none

  fn save() {
    if await problem_in(() => enter()) is some(problem) { @problem = problem }
  }

  fn enter() {
    order = @entry.order(store.journal.orders.filter(other => is_new or other.number != number))
    if not await may_resize_boxes(order) { return }
    if not is_new { refuse_if_changed(@opened, saved(number)) }
    change: Change = if is_new { :add_order(order) } else { :amend_order(order) }
    store.commit(change, "saving {order.number}")
    toasts.show("Saved {order.number}.", kind: :success)
    on.close()
  }

  // There's always an empty row to go on to.
  fn typed() {
    @problem = none
    if @entry.items.last()?.is_blank() != true { @entry.items.push(ItemForm {}) }
  }

  <FormDialog label="Order" is_wide={true} has_changes={@entry != @untouched} on.close={on.close()}>
    <form on.submit={await save()} on.input={typed()}>
      <h2>
        if is_new { "Enter an order" } else { "Amend {number}" }
      </h2>
      <div class="fields">
        <label>
          "Order number"
          <input autocomplete="off" disabled={not is_new} value={edit @entry.number}/>
        </label>
        <SupplierField
          id="order-supplier"
          name={@entry.supplier}
          on.input={@entry.supplier = value}
          on.done={Window.focus("order-percent")}
        />
        <label>
          "Tolerance on a price, %"
          <input
            id="order-percent"
            class="numeric"
            inputmode="decimal"
            value={edit @entry.percent}
          />
        </label>
        <label>
          "Tolerance on the order, $"
          <input class="numeric" inputmode="decimal" value={edit @entry.cash}/>
        </label>
      </div>
      <div class="field-rows order-items">
        <div class="headings" aria-hidden="true">
          <span>"Code"</span><span>"Description"</span><span>"Pieces in a box"</span>
          <span>"Quantity"</span><span>"Unit"</span><span>"Unit price"</span>
        </div>
        for at, _ in @entry.items key at { <ItemFields row={at + 1} item={edit @entry.items[at]}/> }
      </div>
      if @problem is some(problem) { <p class="alert danger" role="alert">{problem}</p> }
      <footer>
        <button type="button" class="ghost" on.click={on.close()}>"Cancel"</button>
        <button class="primary">"Save order"</button>
      </footer>
    </form>
  </FormDialog>
}

fn saved(number: Str) -> Order? { find_order(store.journal.orders, number) }

fn may_resize_boxes(order: Order) -> Bool {
  recounts = explain_recounts(store.books.ledger.accounts.get(order.number) else return true, order)
  advice = "If a note was counted in boxes, correct its pieces before you pay."
  recounts.is_empty()
    or await dialog.confirm(
      "Change the size of boxes that have come?",
      "{recounts.join(" ")} {advice}",
      accept: "Change the size",
    )
}

view ItemFields(row: Int, edit item: ItemForm) {
  <div>
    <input aria-label="Code {row}" placeholder="Code" autocomplete="off" value={edit @item.code}/>
    <input
      aria-label="Description {row}"
      placeholder="Description"
      autocomplete="off"
      value={edit @item.name}
    />
    <input
      aria-label="Pieces in a box {row}"
      placeholder="In a box"
      class="numeric"
      inputmode="numeric"
      value={edit @item.box_size}
    />
    <input
      aria-label="Quantity {row}"
      placeholder="Quantity"
      class="numeric"
      inputmode="numeric"
      value={edit @item.quantity}
    />
    <select aria-label="Unit {row}" value={edit @item.unit}>
      <option value="box">"boxes"</option>
      <option value="piece">"pieces"</option>
    </select>
    <input
      aria-label="Unit price {row}"
      placeholder="Price"
      class="numeric"
      inputmode="decimal"
      value={edit @item.price}
    />
    <button
      type="button"
      class="ghost icon"
      aria-label="Clear item {row}"
      disabled={@item.is_blank()}
      on.click={@item = ItemForm {}}
    >
      <Icon name={icons.x}/>
    </button>
  </div>
}
