// The dialog round a form, which doesn't lose what's been typed to a stray Escape.
import widgets/dialog { AlertDialog }

pub view FormDialog(
  label: Str,
  has_changes: Bool,
  on.close,
  children: view(),
  is_wide: Bool = false,
) {
  fn leave() {
    if has_changes
        and not await dialog.confirm(
          "Discard what you’ve typed?",
          "It hasn’t been saved.",
          accept: "Discard",
          decline: "Keep typing",
          is_destructive: true,
        ) {
      return
    }

    await on.close()
  }

  <AlertDialog
    role="dialog"
    aria-label={label}
    class={if is_wide { "entry wide-entry" } else { "entry" }}
    on.close={await leave()}
  >
    children()
  </AlertDialog>
}
