// What the page shows and pays once pieces have been returned with a ticked credit note.
import test_tabs { BrowserTab, css }
import ./helpers {
  answer, credit, deliver, figures, figures_of, holds, lengths, open_delivered, open_delivery,
  open_invoice, open_order, pay_all, post_glue, restored_elsewhere, rows,
}

with test_tabs

// The pieces of GLUE that PO-7 shows as delivered and as rejected.
fn delivered_and_rejected(tab: BrowserTab) -> List<Text> {
  open_order(tab, "PO-7")
  tab.texts(css(".items tbody td:is(:nth-child(3), :nth-child(4))"))
}

test "pieces that went back after payment aren't paid for again, and their replacements are" {
  tab = open_delivered(5)
  post_glue(tab, "A-1", 5)
  pay_all(tab, "$50.00")
  post_glue(tab, "A-2", 3)
  credit(tab, "A-1", "CN-1", "20", quantity: "2", is_return: true)
  expect figures(tab)
    == "Invoiced $50.00, Credited $20.00, Paid $50.00, Payable now $0.00, Held $0.00, Owed back $20.00"
  expect figures_of(tab, "A-2") == "Invoiced $30.00, Payable now $0.00, Held $30.00"
  tab.click("Payments")
  expect tab.texts(css(".debts li")) == ["Acme owes $20.00"] and tab.is_disabled("Nothing to pay")
  expect delivered_and_rejected(tab) == ["60", "24"]
  open_delivery(tab, "DN-1")
  expect tab.value("GLUE received") == "60" and tab.value("GLUE rejected") == ""
  tab.click("Cancel")

  deliver(tab, "DN-2", 3)
  expect figures_of(tab, "A-2") == "Invoiced $30.00, Payable now $30.00, Held $0.00"
  tab.click("Payments")
  tab.click(css("header .primary"))
  expect tab.texts(css(".run h3")) == ["$10.00 on 2027-03-01", "$50.00 on 2027-03-01"]
}

test "unticking a credit note or removing it makes its pieces good again" {
  tab = open_delivered(5)
  post_glue(tab, "A-1", 5)
  post_glue(tab, "A-2", 3)
  credit(tab, "A-1", "CN-1", "20", quantity: "2", is_return: true)
  expect figures(tab) == "Invoiced $50.00, Credited $20.00, Payable now $30.00, Held $0.00"
  all_held = "Invoiced $30.00, Payable now $0.00, Held $30.00"
  expect figures_of(tab, "A-2") == all_held

  open_invoice(tab, "A-1")
  tab.click("CN-1")
  expect tab.is_checked("Went back 1")
  tab.click("Went back 1")
  expect tab.texts(css(".clearances li")) == ["Clears $20.00 on A-2, which leaves $10.00 held."]
  tab.click("Save credit note")
  expect figures_of(tab, "A-2") == "Invoiced $30.00, Payable now $20.00, Held $10.00"
  expect delivered_and_rejected(tab) == ["60", "–"]
  tab.click("Undo")
  expect figures_of(tab, "A-2") == all_held

  open_invoice(tab, "A-1")
  tab.click("CN-1")
  tab.click("Remove credit note")
  expect figures(tab) == "Invoiced $50.00, Payable now $50.00, Held $0.00"
  expect figures_of(tab, "A-2") == all_held and delivered_and_rejected(tab) == ["60", "–"]
}

test "only the credit note that's ticked sends its pieces back" {
  tab = open_delivered(10)
  post_glue(tab, "A-1", 10)
  credit(tab, "A-1", "CN-1", "4.17", quantity: "5", unit: "piece", is_return: true)
  credit(tab, "A-1", "CN-2", "10", quantity: "1")
  expect figures(tab) == "Invoiced $100.00, Credited $14.17, Payable now $85.83, Held $0.00"
  expect rows(tab, ".credit-notes") == [
    "CN-1 | 2027-03-01 | Line 1, GLUE: $4.17 for 5 pieces that went back | $4.17",
    "CN-2 | 2027-03-01 | Line 1, GLUE: $10.00 for 1 box | $10.00",
  ]
  expect delivered_and_rejected(tab) == ["120", "5"]
  post_glue(tab, "A-2", 2)
  expect figures_of(tab, "A-2") == "Invoiced $20.00, Payable now $10.00, Held $10.00"
}

test "pieces from two deliveries stay gone after a reload, and in a backup" {
  tab = open_delivered(4)
  deliver(tab, "DN-2", 6)
  post_glue(tab, "A-1", 10)
  credit(tab, "A-1", "CN-1", "70", quantity: "7", is_return: true)
  post_glue(tab, "A-2", 7)
  other = restored_elsewhere(tab, "laptop")
  tab.reload()
  for it in [tab, other] {
    expect figures_of(it, "A-1")
      == "Invoiced $100.00, Credited $70.00, Payable now $30.00, Held $0.00"
    expect figures_of(it, "A-2") == "Invoiced $70.00, Payable now $0.00, Held $70.00"
    expect delivered_and_rejected(it) == ["120", "84"]
  }
}

test "spare pieces make up for those that went back" {
  tab = open_delivered(12)
  post_glue(tab, "A-1", 10)
  credit(tab, "A-1", "CN-1", "20", quantity: "2", is_return: true)
  post_glue(tab, "A-2", 3)
  expect figures_of(tab, "A-2") == "Invoiced $30.00, Payable now $20.00, Held $10.00"
  expect tab.texts(css(".holds .badge")) == ["More than ordered"]
}

test "the order and its holds tell pieces that went back from those rejected on delivery" {
  tab = open_delivered(6, rejected: 5)
  post_glue(tab, "A-1", 10)
  credit(tab, "A-1", "CN-1", "20", quantity: "2", is_return: true)
  answer(tab, true)
  expect holds(tab) == [
    "GLUE Rejected $24.17 29 pieces rejected or sent back, and not yet replaced.",
    "GLUE Not delivered $20.00 24 pieces billed, and not yet delivered.",
  ]
  expect tab.texts(css(".uses span")) == ["43 to this invoice", "5 rejected", "24 went back"]
  expect delivered_and_rejected(tab) == ["72", "29"]
  tab.press("alt+n")
  tab.type("Order", "PO-7")
  expect tab.is_visible("77 pieces still to come")
}

test "a delivery note keeps its own rejects, and its order counts the returned pieces with them" {
  tab = open_delivered(4, rejected: 6)
  post_glue(tab, "A-1", 3)
  credit(tab, "A-1", "CN-1", "10", quantity: "1", is_return: true)
  answer(tab, true)
  tab.click("Deliveries")
  expect rows(tab, "main") == ["DN-1 | 2027-03-01 | PO-7 | Acme | GLUE | 48 | 6"]
  open_order(tab, "PO-7")
  expect rows(tab, ".items") == ["GLUE box of 12, $10.00 a box | 120 | 48 | 18 | 24 | "]
  expect tab.texts(css(".uses span")) == ["24 to A-1", "6 unbilled", "6 rejected", "12 went back"]
  expect lengths(tab, ".lots .bar") == ["50%", "0%", "12.5%", "37.5%"]
}
