// The field in the cell that's being keyed. It offers orders and items to pick from.
import extra/data_table/grid { Editing }
import widgets/combobox { Listbox }
import ../rules/draft { Field }
import ../rules/keying { find_order, items_like, order_at, orders_like }
import ../store
import ./line_rows { LineRow }
import ./line_sheet { sheet }

const most_offered = 8

data Offer { text: Text, detail: Text }

fn offers(field: Field?, row: Size, typed: Str) -> List<Offer> {
  orders = store.journal.orders
  var found: List<Offer> = match field {
    some(:order) => orders_like(orders, store.draft.supplier, typed)
      .map(order => Offer { text: order.number, detail: order.supplier })
    some(:item) => {
      order = find_order(orders, order_at(store.draft, row)) else return []
      items_like(order, typed).map(item => Offer { text: item.code, detail: item.name })
    }
    else => []
  }

  found.truncate(most_offered)
  found
}

pub view CellEditor(sheet: sheet, editing: Editing<LineRow>) {
  live offered =
    offers(Field.from_name(editing.column.field), editing.record.position, editing.text)
  live list = combobox.choices(@offered, on.pick: pick(value))

  task begin {
    sheet.begin_edit()
    @list.open()
  }

  fn pick(offer: Offer) {
    sheet.cursor.set_text(offer.text)
    sheet.step(false)
  }

  fn press(key: KeyEvent) {
    // One Escape leaves the cell, whether or not the list is open.
    if key.key == "Escape" or (not @offered.is_empty() and @list.press(key)) { return }
    if sheet.press(key) or key.key is not "ArrowUp" | "ArrowDown" { return }
    key.prevent_default()
    sheet.move_by(if key.key == "ArrowUp" { -1 } else { 1 })
  }

  <input
    id={sheet.cursor.editor_id}
    aria-label="{editing.column.label}, line {editing.record.position + 1}"
    aria-autocomplete="list"
    aria-controls={@list.id}
    aria-activedescendant={@list.active_id}
    autocomplete="off"
    value={editing.text}
    on.input={
      sheet.type_text(value)
      @list.start_over()
    }
    on.keydown={press(event)}
    on.blur={_ = sheet.keep_edit()}
  />
  <Listbox list={@list} popup_class="offers">
    view row(offer) {
      <span class="code">{offer.text}</span> " " <span class="muted">{offer.detail}</span>
    }
  </Listbox>
}
