import csv
import test_tabs { BrowserTab, css, in_row, open_tab, role }
import ../helpers {
  credit, deliver, figures, figures_of, glue_order, last_toast, open_delivery, open_invoice,
  open_orders, pay, pay_all, post_glue, restored_elsewhere, rows, totals,
}
import ../rules/documents { Order }

with test_tabs

test "a payment run takes all that's payable, and nothing that's held" {
  tab = open_tab("/payments")
  expect rows(tab, ".payable") == [
    " | KF-7745 | Keystone Fasteners | 2027-02-18 | – | $842.40",
    " | 00418 | Brightwell Safety | 2027-02-19 | $592.50 | $1,650.00",
  ]
  tab.click("Record all $2,492.40 as paid")
  expect tab.texts(css(".run h3")) == ["$2,492.40 on 2027-03-01", "$1,825.00 on 2027-02-14"]
  expect tab.is_disabled("Nothing to pay")
  tab.click("Download $2,492.40 on 2027-03-01")
  expect tab.downloads()[0].text().lines()[1..] == [
    "2027-03-01,Keystone Fasteners,KF-7745,842.40",
    "2027-03-01,Brightwell Safety,00418,1650.00",
  ]
}

test "only the ticked invoices are paid, even at a double click" {
  tab = open_tab("/payments")
  tab.click(in_row("KF-7745", role(:checkbox)))
  tab.double_click("Record the ticked $842.40")
  expect tab.texts(css(".run li"))[0] == "KF-7745 Keystone Fasteners $842.40"
  expect tab.is_enabled("Record all $1,650.00 as paid")
}

test "a payment that's taken back is payable again" {
  tab = open_tab("/payments")
  tab.click("Take back $1,825.00 on 2027-02-14")
  tab.click("Take it back")
  tab.click("Invoices")
  expect totals(tab) == ["$7,152.40", "$18.00", "$4,299.40", "$2,835.00"]
}

test "taking back a run leaves a later one paid" {
  tab = open_tab("/payments")
  tab.click("Record all $2,492.40 as paid")
  tab.click("Take back $1,825.00 on 2027-02-14")
  tab.click("Take it back")
  expect tab.texts(css(".run h3")) == ["$2,492.40 on 2027-03-01"]
  expect tab.is_enabled("Record all $1,807.00 as paid")
}

test "what one tab has paid, another can't pay again" {
  first = open_tab("/payments")
  second = open_tab("/invoices")
  second.click("00418")
  first.click("Record all $2,492.40 as paid")
  expect second.is_disabled("Nothing to pay")
}

fn debts(tab: BrowserTab) -> List<Text> {
  tab.click("Payments")
  tab.texts(css(".debts li"))
}

fn deductions(tab: BrowserTab) -> List<Text> { tab.texts(css(".deductions :is(h3, li)")) }

// Returns why that was refused, if it was.
fn correct_rejects(tab: BrowserTab, pieces: Int) -> List<Text> {
  open_delivery(tab, "DN-1")
  tab.type("GLUE rejected", "{pieces}")
  tab.click("Save delivery")
  refusal = tab.texts(css("dialog [role=alert]"))
  if not refusal.is_empty() { tab.click("Cancel") }
  refusal
}

fn paid_in_full(orders: List<Order>) -> BrowserTab {
  tab = open_orders(orders)
  for order in orders { deliver(tab, "DN-1", 10, order: order.number) }
  post_glue(tab, "A-1", 10)
  pay_all(tab, "$100.00")
  tab
}

test "pieces found bad after payment are credited, rejected and set against their replacements" {
  tab = paid_in_full([glue_order("PO-7")])
  paid = "$100.00 has been paid on A-1, and this would leave only"
  expect correct_rejects(tab, 24) == ["{paid} $80.00 payable."]
  credit(tab, "A-1", "CN-1", "20", quantity: "2")
  expect figures(tab)
    == "Invoiced $100.00, Credited $20.00, Paid $100.00, Payable now $0.00, Held $0.00, Owed back $20.00"
  expect debts(tab) == ["Acme owes $20.00"] and tab.is_disabled("Nothing to pay")

  expect correct_rejects(tab, 24).is_empty()
  expect correct_rejects(tab, 36) == ["{paid} $70.00 payable."]
  open_invoice(tab, "A-1")
  tab.click("CN-1")
  tab.click("Remove credit note")
  expect tab.texts(css("dialog [role=alert]")) == ["{paid} $80.00 payable."]
  tab.click("Cancel")

  deliver(tab, "DN-2", 2)
  post_glue(tab, "A-2", 2)
  pay_all(tab, "$0.00")
  expect last_toast(tab) == "Recorded $0.00 as paid, after deducting $20.00."
  expect tab.texts(css(".run h3")) == ["$0.00 on 2027-03-01", "$100.00 on 2027-03-01"]
  expect tab.texts(css(".run li")) == ["A-2 Acme $20.00", "A-1 Acme −$20.00", "A-1 Acme $100.00"]
  expect debts(tab).is_empty()
  tab.click("Invoices")
  expect figures(tab)
    == "Invoiced $120.00, Credited $20.00, Paid $100.00, Payable now $0.00, Held $0.00"
}

test "a supplier's debt is deducted as far as each run goes, and comes back with a run" {
  orders: List<Order> = [
    glue_order("PO-7"),
    glue_order("PO-8"),
    Order { ..glue_order("PO-9"), supplier: "Apex" },
  ]
  var tab = paid_in_full(orders)
  credit(tab, "A-1", "CN-1", "30", quantity: "3")
  post_glue(tab, "A-2", 1, order: "PO-8")
  post_glue(tab, "A-3", 5, order: "PO-8")
  post_glue(tab, "X-1", 4, order: "PO-9")
  expect debts(tab) == ["Acme owes $30.00"] and tab.is_enabled("Record all $70.00 as paid")
  for number in ["A-2", "X-1"] { tab.click(in_row(number, role(:checkbox))) }
  expect deductions(tab) == [
    "If you record the ticked",
    "Payable now $50.00",
    "Owed back on A-1 Acme −$10.00",
    "To send $40.00",
    "If you record all",
    "Payable now $100.00",
    "Owed back on A-1 Acme −$30.00",
    "To send $70.00",
  ]
  tab.click("Record the ticked $40.00")
  expect debts(tab) == ["Acme owes $20.00"]

  tab = restored_elsewhere(tab, "laptop")
  expect debts(tab) == ["Acme owes $20.00"]
  tab.click("Download $40.00 on 2027-03-01")
  expect csv.rows(tab.downloads()[0].text(), ',')[1..].map(row => row.join(","))
    == ["2027-03-01,Acme,A-2,10.00", "2027-03-01,Acme,A-1,-10.00", "2027-03-01,Apex,X-1,40.00"]

  open_invoice(tab, "A-3")
  expect deductions(tab)[1..]
    == ["Payable now $50.00", "Owed back on A-1 Acme −$20.00", "To send $30.00"]
  tab.click("Record $30.00 as paid")
  expect debts(tab).is_empty()

  tab.click("Take back $100.00 on 2027-03-01")
  tab.click("Take it back")
  expect last_toast(tab).starts_with("This would leave −$30.00 paid on A-1.")
    and tab.count(css(".run")) == 3
  tab.click("Take back $30.00 on 2027-03-01")
  tab.click("Take it back")
  expect debts(tab) == ["Acme owes $20.00"]
  expect figures_of(tab, "A-3") == "Invoiced $50.00, Payable now $50.00, Held $0.00"
}

// Acme owes $30 back on A-1, and has A-2 for $20 to be paid.
fn owing() -> BrowserTab {
  tab = paid_in_full([glue_order("PO-7"), glue_order("PO-8")])
  credit(tab, "A-1", "CN-1", "30", quantity: "3")
  post_glue(tab, "A-2", 2)
  tab
}

test "Undo asks before it takes back a run that came to nothing" {
  tab = owing()
  pay_all(tab, "$0.00")
  tab.press("ctrl+z")
  expect tab.is_visible("Take back $0.00 of payments?")
  expect tab.has_text(css("dialog"), "what was deducted will be owed back")
  tab.click("Take it back")
  expect debts(tab) == ["Acme owes $30.00"]
}

test "what one tab has deducted, another can't deduct again" {
  first = owing()
  post_glue(first, "A-3", 3, order: "PO-8")
  second = open_tab("/invoices")
  second.click("A-3")
  expect second.is_enabled("Record $0.00 as paid")
  pay(first, "A-2", "$0.00")
  second.click("Record $20.00 as paid")
  expect debts(first).is_empty()
}
