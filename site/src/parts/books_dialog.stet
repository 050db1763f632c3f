// Backs the books up, restores them, or starts them again.
import browser
import icons { Icon }
import json
import router
import uploads { FileButton }
import widgets/dialog { Dialog }
import widgets/toasts
import ../acts
import ../commands
import ../rules/draft { Draft }
import ../rules/journal { Journal }
import ../sample
import ../store

pub view BooksDialog(on.close) {
  var unreadable = store.unreadable_text()

  <Dialog aria-label="Books" class="books" on.close={on.close()}>
    <h2>"Books"</h2>
    <p class="muted">
      "They’re kept in this browser and nowhere else, so download a backup now and then."
    </p>
    <div class="choices">
      <button on.click={download()}><Icon name={icons.download}/>"Download a backup"</button>
      <FileButton accept=".json" multiple={false} on.files={for file in value { restore(file) }}>
        <Icon name={icons.upload}/>"Restore a backup"
      </FileButton>
      if @unreadable is some(text) {
        <button on.click={Files.download(File([text], "matchbook-unreadable.json"))}>
          <Icon name={icons.download}/>"Download the books that couldn’t be read"
        </button>
      }
      <button on.click={start_empty()}><Icon name={icons.book}/>"Start empty books"</button>
      <button on.click={load_sample()}>
        <Icon name={icons.rotate_ccw}/>"Load the sample books"
      </button>
    </div>
    <footer><button class="ghost" on.click={on.close()}>"Close"</button></footer>
  </Dialog>
}

fn download() {
  Files.download(File([json.encode(store.journal)], "matchbook-{store.today()}.json"))
}

action restore(file: File) {
  skip if running

  text = await Files.read_text(file) else ""
  journal = store.read_journal(text) else return toasts.show(
    "That isn’t a backup that can be read. Nothing has changed.",
    kind: :error,
  )

  await replace(journal, store.blank_draft(), "restoring a backup", "/invoices")
}

pub action start_empty() {
  skip if running

  await replace(Journal.empty(), store.blank_draft(), "starting empty books", "/orders")
}

action load_sample() {
  skip if running

  today = store.today()
  await replace(sample.journal(today), sample.short_delivery(today), "loading the sample", "/")
}

fn replace(journal: Journal, draft: Draft, deed: Str, next_screen: Href) {
  if not await may_replace_books() { return }
  store.replace_all(journal, draft, deed)
  commands.close_overlay()
  router.push(next_screen)
}

// It only asks if there's something of the clerk's own to lose.
fn may_replace_books() -> Bool {
  is_untouched =
    store.journal == Journal.empty() or store.journal.is_identical(sample.journal(store.opened_on))
  if is_untouched { return await acts.may_replace_own_draft() }

  await dialog.confirm(
    "Replace these books?",
    "All their orders, deliveries, invoices, credit notes and payments will go, and so will what’s in the grid.",
    accept: "Replace",
    is_destructive: true,
  )
}
