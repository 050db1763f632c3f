// The frame round every screen.
import icons { Icon }
import router
import widgets/dialog { ConfirmDialog }
import widgets/shortcuts { Listener, Palette }
import widgets/toasts { ToastList }
import ./commands { run }
import ./parts/books_dialog { BooksDialog }
import ./parts/credit_dialog { CreditDialog }
import ./parts/delivery_dialog { DeliveryDialog }
import ./parts/help { Help }
import ./parts/order_dialog { OrderDialog }
import ./store

pub view Layout(children: view()) {
  var listener = Listener(alt_in_fields: true)

  <div
    class="shell"
    on.keydown={if @listener.press(event, commands.commands) is some(id) { run(id) }}
  >
    <header>
      <a class="brand" href="/"><Icon name={icons.list_checks}/>"Matchbook"</a>
      <nav>
        <a href="/" aria-current={current("")}><Icon name={icons.keyboard}/>"Key"</a>
        <a href="/invoices" aria-current={current("invoices")}>
          <Icon name={icons.receipt_text}/>"Invoices"
        </a>
        <a href="/deliveries" aria-current={current("deliveries")}>
          <Icon name={icons.truck}/>"Deliveries"
        </a>
        <a href="/orders" aria-current={current("orders")}>
          <Icon name={icons.clipboard_list}/>"Orders"
        </a>
        <a href="/payments" aria-current={current("payments")}>
          <Icon name={icons.banknote}/>"Payments"
        </a>
      </nav>
      <Tools/>
    </header>
    <main class="flow">
      <StorageTrouble/>
      children()
    </main>
    <Overlays/>
    <ConfirmDialog/>
    <ToastList/>
  </div>
}

fn current(section: Str) -> Literal? {
  if (router.segments().first() else "") == section { "page" } else { none }
}

view StorageTrouble() {
  if store.is_unsaved {
    <p class="alert danger" role="alert">
      "This browser wouldn’t save the latest change. Download a backup from Books before you leave."
    </p>
  } else if store.is_unreadable {
    <p class="alert danger" role="alert">
      "The books that are saved in this browser can’t be read, so these are the sample. "
      "From Books, you can download them as they are, or restore a backup."
    </p>
  }
}

view Tools() {
  <div class="row tools">
    <button
      class="ghost icon"
      aria-label="Undo"
      title="Undo"
      disabled={not store.can_undo}
      on.click={run(:undo)}
    >
      <Icon name={icons.undo_2}/>
    </button>
    <button
      class="ghost icon"
      aria-label="Redo"
      title="Redo"
      disabled={not store.can_redo}
      on.click={run(:redo)}
    >
      <Icon name={icons.redo_2}/>
    </button>
    <button class="ghost" aria-label="Books" on.click={run(:books)}>
      <Icon name={icons.book}/><span class="wide-only">"Books"</span>
    </button>
    <button class="ghost" aria-label="Help" on.click={run(:help)}>
      <Icon name={icons.circle_help}/><span class="wide-only">"Help"</span>
    </button>
  </div>
}

view Overlays() {
  match commands.overlay {
    some(:palette) => <Palette
      commands={commands.commands}
      on.run={run(value)}
      on.close={commands.close_overlay()}
    />
    some(:help) => <Help on.close={commands.close_overlay()}/>
    some(:new_delivery(order)) => <DeliveryDialog
      first_order={order}
      on.close={commands.close_overlay()}
    />
    some(:delivery(id)) => <DeliveryDialog corrects={id} on.close={commands.close_overlay()}/>
    some(:credit(id, invoice, corrects)) => <CreditDialog
      id={id}
      invoice={invoice}
      corrects={corrects}
      on.close={commands.close_overlay()}
    />
    some(:new_order(number)) => <OrderDialog
      number={number}
      is_new={true}
      on.close={commands.close_overlay()}
    />
    some(:order(number)) => <OrderDialog
      number={number}
      is_new={false}
      on.close={commands.close_overlay()}
    />
    some(:books) => <BooksDialog on.close={commands.close_overlay()}/>
    none => {}
  }
}
