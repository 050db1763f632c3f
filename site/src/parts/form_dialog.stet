// The dialog round a form, which doesn't lose what's been typed to a stray Escape, and a form
// that's keyed as the grid is.
import browser
import widgets/dialog { AlertDialog }
import ./keys { is_field_step, is_save_key }

pub view FormDialog(
  label: Str,
  has_changes: Bool,
  on.close,
  children: view(),
  is_wide: Bool = false,
) {
  fn leave() {
    if has_changes
        and not await dialog.confirm(
          "Discard what you’ve typed?",
          "It hasn’t been saved.",
          accept: "Discard",
          decline: "Keep typing",
          is_destructive: true,
        ) {
      return
    }

    await on.close()
  }

  <AlertDialog
    role="dialog"
    aria-label={label}
    class={if is_wide { "entry wide-entry" } else { "entry" }}
    on.close={await leave()}
  >
    children()
  </AlertDialog>
}

// Enter goes on from each field to the next, and from the last to the primary button. Ctrl+Enter
// saves.
pub view KeyedForm(on.save, on.input, children: view()) {
  fn press(key: KeyEvent) {
    if is_save_key(key) {
      key.prevent_default()
      await on.save()
    } else if is_field_step(key) {
      step(key)
    }
  }

  <form on.submit={await on.save()} on.input={on.input()} on.keydown={await press(event)}>
    children()
  </form>
}

fn step(key: KeyEvent) {
  form = browser.event_of(key.handle)?.current_target?.as<HTMLElement>() else return
  found = form.query_selector_all("input:enabled, select:enabled, button.primary").list()
  stops = found.filter_map(stop => stop.as<HTMLElement>())
  at = stops.find_where(stop => stop.matches(":focus")) else return
  next = if key.shift { max(0, at - 1) } else { at + 1 }
  if next == stops.size { return }  // The button takes this Enter itself.

  key.prevent_default()
  stops[next].focus()
  if stops[next].as<HTMLInputElement>() is some(field) { field.select() }
}
