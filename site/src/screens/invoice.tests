import test_tabs { BrowserTab, css, open_tab }
import ../helpers {
  deliver, glue_order, grand_totals, grid_cell, holds, key_in, last_toast, open_correction,
  open_delivered, open_orders, pay_all, post_glue, rows, totals,
}

with test_tabs

test "a posted invoice shows its lines and holds, and each line's deliveries" {
  tab = open_tab("/invoices")
  tab.click("00418")
  expect rows(tab, ".posted-lines") == [
    "PO-1043 | GLV-NIT Nitrile work gloves | 40 | box | 30.00 | 480 | $1,200.00 | $690.00 | $510.00 | Rejected Not delivered",
    "PO-1043 | GOG-CLR Clear goggles | 150 | piece | 6.95 | 150 | $1,042.50 | $960.00 | $82.50 | Price too high",
  ]
  expect tab.texts(css(".holds .amount")) == ["$60.00", "$450.00", "$82.50"]
  expect tab.texts(css(".lots li")) == ["BW-881 2027-02-17 276 to this invoice 24 rejected"]
  tab.click("Show line 2, on PO-1043")
  expect tab.texts(css(".lots li")) == ["BW-881 2027-02-17 150 to this invoice"]
}

test "paying an invoice pays only what's payable, and only once" {
  tab = open_tab("/invoices")
  tab.click("00418")
  tab.click("Record $1,650.00 as paid")
  expect totals(tab) == ["$2,242.50", "$1,650.00", "$0.00", "$592.50"]
  expect tab.is_disabled("Nothing to pay") and not tab.is_visible("Remove")
}

test "a correction replaces the invoice, and isn't taken for its duplicate" {
  tab = open_tab("/invoices")
  tab.click("00418")
  tab.click("Correct")
  tab.click("Replace")
  tab.click(grid_cell(2, 5))
  key_in(tab, "6.40|")
  tab.type("Printed total", "2160")
  expect holds(tab).size == 2

  // Its copy would no longer have the same total, so that has to be dealt with first.
  reason = "418-R is held as a probable duplicate of this invoice. Remove or release it first."
  expect tab.has_text(css(".correcting"), reason)
  tab.click("Post correction")
  expect last_toast(tab) == reason
  tab.visit("/invoices/12")
  tab.click("Remove")
  tab.click("Key")
  tab.click("Post correction")
  expect tab.is_visible("Invoice 00418") and totals(tab) == ["$2,160.00", "$1,650.00", "$510.00"]
  tab.click("Invoices")
  expect rows(tab, "main").size == 4
}

test "a paid invoice can't be corrected to less than was paid" {
  tab = open_tab("/invoices")
  tab.click("KF-7702")
  tab.click("Correct")
  tab.click("Replace")
  tab.click(grid_cell(1, 3))
  key_in(tab, "9|")
  tab.type("Printed total", "384.30")
  reason = "$427.00 has been paid on KF-7702, and this would leave only $384.30 payable."
  expect tab.has_text(css(".correcting"), reason)
  tab.click("Post correction")
  expect last_toast(tab) == reason and tab.address() == "/"
}

test "a part-paid invoice shows what's paid while it's being corrected" {
  tab = open_tab("/invoices/9")
  tab.click("Record $1,650.00 as paid")
  tab.click("Correct")
  tab.click("Replace")
  expect totals(tab) == ["$2,242.50", "$1,650.00", "$0.00", "$592.50"]
}

test "a correction of an invoice that has since been removed is posted as a new one" {
  tab = open_tab("/invoices/8")
  tab.click("Correct")
  tab.click("Replace")
  tab.visit("/invoices/8")
  tab.click("Remove")
  tab.click("Key")
  tab.click("Post invoice")
  expect last_toast(tab) == "Posted KF-7745: $842.40 payable, $0.00 held."
}

// Both orders have come in full, and A-100 has been paid for all of PO-7.
fn correcting_paid_invoice() -> BrowserTab {
  tab = open_orders([glue_order("PO-7"), glue_order("PO-8")])
  for order in ["PO-7", "PO-8"] { deliver(tab, "DN-1", 10, order: order) }
  post_glue(tab, "A-100", 10)
  pay_all(tab, "$100.00")
  open_correction(tab, "A-100")
  tab
}

fn move_to_other_order(tab: BrowserTab) {
  tab.click(grid_cell(1, 1))
  key_in(tab, "PO-8|")
}

test "a paid invoice can't be corrected into another, and then paid again" {
  tab = correcting_paid_invoice()
  tab.type("Invoice number", "B-555")
  tab.type("Invoice date", "2027-01-05")
  move_to_other_order(tab)
  tab.click("Post correction")
  if tab.address() == "/" { tab.click("Clear") }
  post_glue(tab, "A-100", 10)
  expect grand_totals(tab) == ["$200.00", "$100.00", "$0.00", "$100.00"]
}

const take_back_first =
  "A payment has been made on A-100. To change its number, the payment has to be taken back first."

test "a paid invoice keeps its number, though its spelling, date and order may be corrected" {
  tab = correcting_paid_invoice()
  for number in ["B-555", "A-101", "A-0100"] {
    tab.type("Invoice number", number)
    expect tab.has_text(css(".correcting"), take_back_first)
    tab.click("Post correction")
    expect last_toast(tab) == take_back_first and tab.address() == "/"
  }

  tab.type("Invoice number", each("a 100", "Á\u{2013}100"))
  tab.type("Invoice date", "2027-01-05")
  move_to_other_order(tab)
  tab.click("Post correction")
  expect rows(tab, ".posted-lines")[0].starts_with("PO-8 |")
  post_glue(tab, "A-100", 10)
  expect grand_totals(tab) == ["$200.00", "$100.00", "$0.00", "$100.00"]
  expect rows(tab, "main")[0].ends_with("Probable duplicate")
}

test "a part-paid invoice can be renumbered once its payment is taken back" {
  tab = open_delivered(5)
  post_glue(tab, "A-100", 10)
  pay_all(tab, "$50.00")
  open_correction(tab, "A-100")
  tab.type("Invoice number", "B-555")
  tab.click("Post correction")
  expect last_toast(tab) == take_back_first

  tab.click("Payments")
  tab.click("Take back $50.00 on 2027-03-01")
  tab.click("Take it back")
  tab.click("Key")
  tab.click("Post correction")
  expect tab.is_visible("Invoice B-555") and totals(tab) == ["$100.00", "$50.00", "$50.00"]
}
