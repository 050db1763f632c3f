// What can be done from anywhere, by a shortcut or from the palette.
import router
import widgets/shortcuts { Command }
import widgets/toasts
import ./acts
import ./rules/documents { Invoice }
import ./rules/money { dollars }
import ./store

pub type Action =
  | key
  | new_delivery
  | new_credit
  | new_order
  | invoices
  | deliveries
  | orders
  | payments
  | books
  | undo
  | redo
  | palette
  | help

pub const commands: List<Command<Action>> = [
  Command { id: :key, label: "Key an invoice", keys: "alt+k" },
  Command { id: :new_delivery, label: "Enter a delivery", keys: "alt+n" },
  Command { id: :new_credit, label: "Enter a credit note", keys: "alt+c" },
  Command { id: :new_order, label: "Enter an order" },
  Command { id: :invoices, label: "Go to the invoices", keys: "alt+i" },
  Command { id: :deliveries, label: "Go to the deliveries", keys: "alt+d" },
  Command { id: :orders, label: "Go to the orders", keys: "alt+o" },
  Command { id: :payments, label: "Go to the payments", keys: "alt+p" },
  Command { id: :books, label: "Back up, restore or start again" },
  Command { id: :undo, label: "Undo", keys: "mod+z" },
  Command { id: :redo, label: "Redo", keys: "mod+shift+z" },
  Command { id: :palette, label: "Find a command", keys: "mod+k" },
  Command { id: :help, label: "Show the keys and the rules", keys: "f1" },
]

pub type Overlay =
  | books
  | palette
  | help
  | new_delivery(order: Text)
  | delivery(id: Int)
  | credit(id: Int, invoice: Invoice, corrects: Int?)
  | new_order(number: Text)
  | order(number: Text)

pub var overlay: Overlay? = none

pub fn open(next: Overlay) { @overlay = next }

pub fn close_overlay() { @overlay = none }

pub fn run(action: Action) {
  match action {
    :key => router.push("/")
    :invoices => router.push("/invoices")
    :deliveries => router.push("/deliveries")
    :orders => router.push("/orders")
    :payments => router.push("/payments")
    :new_order => @overlay = :new_order("")
    :new_delivery => @overlay = :new_delivery("")
    :new_credit => credit_open_invoice()
    :undo => retrace(:undo, "Undid")
    :redo => retrace(:redo, "Redid")
    :books => @overlay = :books
    :palette => @overlay = :palette
    :help => @overlay = :help
  }
}

fn credit_open_invoice() {
  if open_invoice() is some(id) and store.journal.invoice(id) is some(invoice) {
    @overlay = :credit(id, invoice, none)
    return
  }

  router.push("/invoices")
  toasts.show("Open the invoice that the credit note is for, and enter it there.")
}

fn open_invoice() -> Int? {
  ["invoices", id] = router.segments() else return none
  id.to_int()
}

// Ctrl+Z is pressed too freely to be trusted with a payment, which could then be made again.
action retrace(direction: store.Direction, verb: Text) {
  skip if running

  lost = store.payments_lost_by(direction)
  name = "{dollars(lost.sum(payment => payment.amount))} of payments"
  if not lost.is_empty() and not await acts.may_take_back(name, lost) { return }
  if store.retrace(direction) is some(deed) { toasts.show("{verb} {deed}.", duration: 3s) }
}
