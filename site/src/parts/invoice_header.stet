// The fields above the grid. Enter goes on from each to the next.
import text_search
import widgets/combobox { Combobox }
import ../rules/documents { is_same_name }
import ../rules/draft { Draft }
import ../store

pub view InvoiceHeader(on.done) {
  live draft = store.draft

  <div class="invoice-header">
    <SupplierField
      id="supplier"
      autofocus={true}
      name={@draft.supplier}
      on.input={store.type_in_header(Draft { ..store.draft, supplier: value })}
      on.done={Window.focus("number")}
    />
    <label>
      "Invoice number"
      <input
        id="number"
        autocomplete="off"
        value={@draft.number}
        on.input={store.type_in_header(Draft { ..store.draft, number: value })}
        on.keydown={if is_enter(event) { Window.focus("date") }}
      />
    </label>
    <label>
      "Invoice date"
      <input
        id="date"
        type="date"
        value={@draft.date}
        on.change={store.type_in_header(Draft { ..store.draft, date: value })}
        on.keydown={if is_enter(event) { Window.focus("total") }}
      />
    </label>
    <label>
      "Printed total"
      <input
        id="total"
        class="numeric"
        inputmode="decimal"
        autocomplete="off"
        placeholder="0.00"
        value={@draft.total}
        on.input={store.type_in_header(Draft { ..store.draft, total: value })}
        on.keydown={if is_enter(event) { on.done() }}
      />
    </label>
  </div>
}

// Offers the suppliers that have orders, and takes any other name too.
pub view SupplierField(id: HtmlName, name: Str, autofocus: Bool = false, on.input: Text, on.done) {
  live known = Set.of(store.journal.orders.map(order => order.supplier)).keys().sorted()
  live found = @known.filter(other => text_search.contains(other, name.trim()))
  live options = @found.sorted_by(other => not is_same_name(other, name))

  fn press(key: KeyEvent) {
    if not is_enter(key) { return }
    key.prevent_default()
    on.done()
  }

  <label on.keydown={press(event)}>
    "Supplier"
    <Combobox
      id={id}
      autofocus={autofocus}
      text={name}
      options={@options}
      mode={:auto_highlight}
      on.input={on.input(value)}
      on.pick={
        on.input(value)
        on.done()
      }
    >
      view row(supplier) { {supplier} }
    </Combobox>
  </label>
}

fn is_enter(key: KeyEvent) -> Bool { key.key == "Enter" and not key.ctrl and not key.meta }
