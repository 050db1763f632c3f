// A field for a supplier's name.
import text_search
import widgets/combobox { Combobox }
import ../rules/documents { is_same_name }
import ../store
import ./keys { is_field_step }

// Offers the suppliers that have orders, and takes any other name too.
pub view SupplierField(id: HtmlName, name: Str, autofocus: Bool = false, on.input: Text, on.done) {
  live known = Set.of(store.journal.orders.map(order => order.supplier)).keys().sorted()
  live found = @known.filter(other => text_search.contains(other, name.trim()))
  live options = @found.sorted_by(other => not is_same_name(other, name))

  fn press(key: KeyEvent) {
    if not is_field_step(key) { return }
    key.prevent_default()
    on.done()
  }

  <label on.keydown={press(event)}>
    "Supplier"
    <Combobox
      id={id}
      autofocus={autofocus}
      text={name}
      options={@options}
      mode={:auto_highlight}
      on.input={on.input(value)}
      on.pick={
        on.input(value)
        on.done()
      }
    >
      view row(supplier) { {supplier} }
    </Combobox>
  </label>
}
