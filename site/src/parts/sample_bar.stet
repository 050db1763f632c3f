// Tells a newcomer what the page is for, and offers a few invoices to try.
import ../acts
import ../rules/draft { Draft }
import ../sample
import ../store
import ./books_dialog

pub view SampleBar(on.load) {
  fn load(draft: Draft) {
    if not await acts.may_replace_own_draft() { return }
    store.set_draft(draft, "loading a sample invoice")
    await on.load()
  }

  <div class="row sample-bar">
    <p>
      <strong>"These are sample books."</strong> " Change any cell and the match follows, or try"
    </p>
    <button class="small" on.click={await load(sample.short_delivery(store.today()))}>
      "A short delivery"
    </button>
    <button class="small" on.click={await load(sample.creeping_price(store.today()))}>
      "A creeping price"
    </button>
    <button class="small" on.click={await load(sample.sent_twice(store.today()))}>
      "An invoice sent twice"
    </button>
    <button class="link end" on.click={books_dialog.start_empty()}>"Start your own books"</button>
  </div>
}
