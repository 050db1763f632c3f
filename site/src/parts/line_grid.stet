// The grid in which an invoice's lines are keyed.
import extra/data_table
import extra/data_table/cells { Cell }
import extra/data_table/grid { Edit, Editing }
import ../rules/draft { Field, KeyedLine }
import ../rules/keying { key_cell, order_at }
import ../rules/verdict { Verdict }
import ../store
import ./line_rows { LineCell, LineRow, line_columns }

const fewest_rows = 5

// The grid's state. `on.finish` is called at a step through an empty line, and `on.back_out` at a
// step back from the first cell.
pub helper sheet(verdict: Verdict, on.finish, on.back_out, on.post) {
  pub live table = data_table.table(
    rows_of(store.draft.lines, verdict),
    row => "{row.position}",
    line_columns(),
    is_paged: false,
  )

  pub live cursor = grid.cursor(
    @table,
    can_edit: (_, field) => Field.from_name(field) is not none,
    on.edit: save(value),
  )

  pub live row: Size = @cursor.cell?.line else 0

  pub fn go_to(line: Size, field: Field) {
    @cursor.go_to(Cell { line: min(line, @cursor.lines.size - 1), column: Int(field) })
    Window.focus(@cursor.id)
  }

  pub fn move_by(lines: Int) {
    Cell { line, column } = copy (@cursor.cell else return)
    go_to(max(0, line + lines), Field.all.get(column) else :price)
  }

  // Returns whether the key was one of the sheet's own. It keeps any edit first.
  pub fn press(key: KeyEvent) -> Bool {
    if not is_step(key) and not is_post_key(key) { return false }
    key.prevent_default()
    key.stop_propagation()
    if @cursor.editing is not none and not @cursor.keep() { return true }
    if is_post_key(key) { on.post() } else { step(key.shift) }
    true
  }

  // Enter and Tab run along a line and on to the next, so that an invoice is keyed without a pause.
  fn step(is_back: Bool) {
    Cell { line, column } = copy (@cursor.cell else return)
    is_blank = store.draft.lines.get(line)?.is_blank() else true
    if not is_back and is_blank and column >= Int(Field.item) { return on.finish() }

    width = Field.all.size
    place = line * width + (if is_back { min(column, width) - 1 } else { min(column + 1, width) })
    if place < 0 { return on.back_out() }
    go_to(place / width, Field.all[place % width])
  }
}

pub fn is_post_key(key: KeyEvent) -> Bool { key.key == "Enter" and (key.ctrl or key.meta) }

fn is_step(key: KeyEvent) -> Bool {
  key.key is "Enter" | "Tab" and not (key.ctrl or key.meta or key.alt)
}

// There's always an empty row to go on to. The verdict has only the lines that are complete.
fn rows_of(lines: [KeyedLine], verdict: Verdict) -> List<LineRow> {
  var rows = List<LineRow>(), judged = 0
  for position in 0..max(fewest_rows, lines.size + 1) {
    keyed = lines.get(position) else KeyedLine {}
    if keyed.line() is none {
      rows.push(LineRow.of(position, keyed, none))
    } else {
      rows.push(LineRow.of(position, keyed, verdict.lines.get(judged)))
      judged += 1
    }
  }

  rows
}

fn save(edits: [Edit<LineRow>]) {
  var draft = copy store.draft
  for change in edits {
    for field in change.fields.filter_map(name => Field.from_name(name)) {
      key_cell(
        edit draft,
        store.journal.orders,
        change.after.position,
        field,
        change.after.keyed().text(field),
      )
    }
  }

  store.set_draft(draft)
}

// This stands in for `grid.Grid`, in which Enter would begin an edit and Tab would leave.
pub view LineGrid(sheet: sheet) {
  fn press(key: KeyEvent) {
    if key.target_is_self and not sheet.press(key) { _ = sheet.cursor.press(key) }
  }

  <div class="lines">
    <table
      id={sheet.cursor.id}
      role="grid"
      tabindex="0"
      aria-label="Invoice lines"
      aria-multiselectable="true"
      aria-activedescendant={sheet.cursor.cell.map(cell => sheet.cursor.id_of(cell))}
      on.keydown={press(event)}
      on.pointerup={sheet.cursor.end_drag()}
    >
      <thead>
        <tr aria-rowindex="1">
          for column in sheet.table.visible_columns key column.field {
            <th scope="col" class.numeric={column.numeric} style.width="{column.width else 0}px">
              {column.label}
            </th>
          }
        </tr>
      </thead>
      <tbody>
        for index, row in sheet.table.page key row.id {
          <grid.GridRow table={sheet.table} cursor={sheet.cursor} index={index} row={row}>
            view cell(record, field) { <GridCell row={record} field={field}/> }
            view editor(editing) { <CellEditor sheet={sheet} editing={editing}/> }
          </grid.GridRow>
        }
      </tbody>
    </table>
  </div>
  <p class="sr-only" role="status">{sheet.cursor.news}</p>
}

view GridCell(row: LineRow, field: Str) {
  live keyed = row.keyed()
  live is_next = row.position == store.draft.lines.size

  match Field.from_name(field) {
    some(:order) if @is_next => <span class="hint">{order_at(store.draft, row.position)}</span>
    some(it) if not @keyed.text(it).is_empty() and not @keyed.can_read(it) => <span class="slip">
      {@keyed.text(it)}
    </span>
    else => <LineCell row={row} field={field}/>
  }
}

view CellEditor(sheet: sheet, editing: Editing<LineRow>) {
  fn press(key: KeyEvent) {
    if sheet.press(key) or key.key is not "ArrowUp" | "ArrowDown" { return }
    key.prevent_default()
    if sheet.cursor.keep() {
      sheet.move_by(if key.key == "ArrowUp" { -1 } else { 1 })
    }
  }

  <input
    id={sheet.cursor.editor_id}
    aria-label="{editing.column.label}, line {editing.record.position + 1}"
    autocomplete="off"
    value={editing.text}
    on.input={sheet.cursor.set_text(value)}
    on.keydown={press(event)}
    on.blur={_ = sheet.cursor.keep()}
  />
}
