// The fields above the grid. Enter goes on from each to the next.
import ../rules/draft { Draft }
import ../store
import ./date_field { DateField }
import ./keys { is_field_step }
import ./supplier_field { SupplierField }

pub view InvoiceHeader(on.done) {
  live draft = store.draft

  // A field only keeps a half-keyed date if it's tied to a var.
  var date = store.draft.date

  task follow_draft {
    restart on store.draft.date

    @date = store.draft.date
  }

  <div class="invoice-header">
    <SupplierField
      id="supplier"
      autofocus={true}
      name={@draft.supplier}
      on.input={store.type_in_header(Draft { ..store.draft, supplier: value })}
      on.done={Window.focus("number")}
    />
    <label>
      "Invoice number"
      <input
        id="number"
        autocomplete="off"
        value={@draft.number}
        on.input={store.type_in_header(Draft { ..store.draft, number: value })}
        on.keydown={if is_field_step(event) { Window.focus("date") }}
      />
    </label>
    <label on.keydown={if is_field_step(event) { Window.focus("total") }}>
      "Invoice date"
      <DateField
        id="date"
        date={edit @date}
        on.input={store.type_in_header(Draft { ..store.draft, date: @date })}
      />
    </label>
    <label>
      "Printed total"
      <input
        id="total"
        class="numeric"
        inputmode="decimal"
        autocomplete="off"
        placeholder="0.00"
        value={@draft.total}
        on.input={store.type_in_header(Draft { ..store.draft, total: value })}
        on.keydown={if is_field_step(event) { on.done() }}
      />
    </label>
  </div>
}
