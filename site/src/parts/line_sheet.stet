// The state of the grid in which an invoice's lines are keyed, and what its keys do.
import extra/data_table
import extra/data_table/cells { Cell }
import extra/data_table/clipboard_text
import extra/data_table/grid { Edit, Editing }
import ../rules/draft { Field, KeyedLine }
import ../rules/keying { key_cell, paste_rows, remove_row }
import ../rules/verdict { Verdict }
import ../store
import ./keys { is_cell_step, is_post_key, is_remove_key }
import ./line_rows { LineRow, line_columns }

const fewest_rows = 5

// `on.finish` is called at a step through an empty line, and `on.back_out` at a step back from
// the first cell.
pub helper sheet(verdict: Verdict, on.finish, on.back_out, on.post) {
  var has_typed = false

  pub live table = data_table.table(
    rows_of(store.draft.lines, verdict),
    row => "{row.position}",
    line_columns(),
    is_paged: false,
  )

  pub live cursor = grid.cursor(
    @table,
    can_edit: (_, field) => Field.from_name(field) is not none,
    on.edit: save(value),
  )

  pub live row: Size = @cursor.cell?.line else 0

  pub fn go_to(line: Size, field: Field) {
    @cursor.go_to(Cell { line: min(line, @cursor.lines.size - 1), column: Int(field) })
    Window.focus(@cursor.id)
  }

  pub fn begin_edit() { @has_typed = false }

  pub fn type_text(text: Str) {
    @cursor.set_text(text)
    @has_typed = true
  }

  // The cursor takes text that's as it was for no edit. But a pasted word has to find its item when
  // it's keyed again.
  pub fn keep_edit() -> Bool {
    Editing { record, column, text, .. } = copy (@cursor.editing else return true)
    if not @cursor.keep() { return false }
    if @has_typed and column.field == Field.item.name and text == record.item {
      store.change_lines(
        draft => key_cell(edit draft, store.journal.orders, record.position, :item, text)
      )
    }

    true
  }

  pub fn move_by(lines: Int) {
    Cell { line, column } = copy (@cursor.cell else return)
    if keep_edit() {
      go_to(max(0, line + lines), Field.all.get(column) else :price)
    }
  }

  // Returns whether the key was one of the sheet's own.
  pub fn press(key: KeyEvent) -> Bool {
    if is_cell_step(key) {
      step(key.shift)
    } else if is_post_key(key) {
      if keep_edit() { on.post() }
    } else if is_remove_key(key) and @cursor.editing is none {
      store.change_lines(draft => remove_row(edit draft, @row))
    } else {
      return false
    }

    key.prevent_default()
    key.stop_propagation()
    true
  }

  // The grid's own paste needs the rows to be there already, and this adds them.
  pub fn paste(text: Str) {
    block = copy (@cursor.block else return)
    rows = clipboard_text.read(text)
    store.change_lines(
      draft => paste_rows(edit draft, store.journal.orders, block.top, block.left, rows)
    )
  }

  // Enter and Tab run along a line and on to the next, so that an invoice is keyed without a pause.
  pub fn step(is_back: Bool) {
    Cell { line, column } = copy (@cursor.cell else return)
    if not keep_edit() { return }
    is_blank = store.draft.lines.get(line)?.is_blank() else true
    if not is_back and is_blank and column >= Int(Field.item) { return on.finish() }

    width = Field.all.size
    place = line * width + (if is_back { min(column, width) - 1 } else { min(column + 1, width) })
    if place < 0 { return on.back_out() }
    go_to(place / width, Field.all[place % width])
  }
}

// There's always an empty row to go on to. The verdict has only the lines that are complete.
fn rows_of(lines: [KeyedLine], verdict: Verdict) -> List<LineRow> {
  var rows = List<LineRow>(), judged = 0
  for position in 0..max(fewest_rows, lines.size + 1) {
    keyed = lines.get(position) else KeyedLine {}
    if keyed.line() is none {
      rows.push(LineRow.of(position, keyed, store.journal.orders, none))
    } else {
      rows.push(LineRow.of(position, keyed, store.journal.orders, verdict.lines.get(judged)))
      judged += 1
    }
  }

  rows
}

fn save(edits: [Edit<LineRow>]) {
  store.change_lines(draft => {
    for change in edits {
      for field in change.fields.filter_map(name => Field.from_name(name)) {
        typed = change.after.keyed().text(field)
        key_cell(edit draft, store.journal.orders, change.after.position, field, typed)
      }
    }
  })
}
