// The grid in which an invoice's lines are keyed.
import extra/data_table/grid
import ../rules/draft { Field }
import ../rules/keying { order_at }
import ../store
import ./cell_editor { CellEditor }
import ./line_rows { LineCell, LineRow }
import ./line_sheet { sheet }

// This stands in for `grid.Grid`, in which Enter would begin an edit and Tab would leave.
pub view LineGrid(sheet: sheet) {
  fn press(key: KeyEvent) {
    // The cursor would take a shortcut with Alt for typing.
    if not key.target_is_self or (key.alt and not key.ctrl) { return }
    if not sheet.press(key) { _ = sheet.cursor.press(key) }
  }

  // A dialog closes the cell that was being keyed, and later gives the focus to that cell, where
  // the grid wouldn't hear its keys.
  fn take_focus() {
    if Window.find(".lines td:focus", "id").size > 0 { Window.focus(sheet.cursor.id) }
  }

  <div class="lines">
    <table
      id={sheet.cursor.id}
      role="grid"
      tabindex="0"
      aria-label="Invoice lines"
      aria-multiselectable="true"
      aria-activedescendant={sheet.cursor.cell.map(cell => sheet.cursor.id_of(cell))}
      on.keydown={press(event)}
      on.focusin={take_focus()}
      on.paste={
        if event.in_text_field { return }
        event.prevent_default()
        sheet.paste(event.text)
      }
      on.pointerup={sheet.cursor.end_drag()}
    >
      <thead>
        <tr aria-rowindex="1">
          for column in sheet.table.visible_columns key column.field {
            <th scope="col" class.numeric={column.numeric}>{column.label}</th>
          }
        </tr>
      </thead>
      <tbody>
        for index, row in sheet.table.page key row.id {
          <grid.GridRow table={sheet.table} cursor={sheet.cursor} index={index} row={row}>
            view cell(record, field) { <GridCell row={record} field={field}/> }
            view editor(editing) { <CellEditor sheet={sheet} editing={editing}/> }
          </grid.GridRow>
        }
      </tbody>
    </table>
  </div>
  <p class="sr-only" role="status">{sheet.cursor.news}</p>
}

view GridCell(row: LineRow, field: Str) {
  live keyed = row.keyed()
  live is_next = row.position == store.draft.lines.size

  match Field.from_name(field) {
    some(:order) if @is_next => <span class="hint">{order_at(store.draft, row.position)}</span>
    some(it) if not @keyed.text(it).is_empty() and not @keyed.can_read(it) => <span class="slip">
      {@keyed.text(it)}
    </span>
    else => <LineCell row={row} field={field}/>
  }
}
