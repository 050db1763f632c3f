import test_tabs { BrowserTab, css, open_tab }
import ../helpers {
  answer, changed_elsewhere, credit, deliver, expect_refused, figures, figures_of, fill, glue_order,
  holds, key_in, last_toast, lengths, open_correction, open_delivered, open_invoice, open_orders,
  pay, pay_all, post_glue, question, rows, type_credit,
}

with test_tabs

test "rejects that are credited by keyboard leave their replacements to the next invoice" {
  tab = open_delivered(10, rejected: 24)
  post_glue(tab, "A-1", 10)
  expect figures_of(tab, "A-1") == "Invoiced $100.00, Payable now $80.00, Held $20.00"

  tab.press("alt+c")
  expect tab.is_focused("Credit note number")
  key_in(tab, "CN-1")
  for (field, keys) in [("Printed total", "20"), ("Quantity 1", "2"), ("Amount 1", "20")] {
    for _ in 0..5 {
      if not tab.is_focused(field) { tab.press("tab") }
    }

    key_in(tab, keys)
  }

  credited = "Invoiced $100.00, Credited $20.00, Payable now $80.00, Held $0.00"
  expect figures(tab, within: "dialog") == credited
  tab.press("ctrl+enter")
  expect figures(tab) == credited and holds(tab).is_empty()
  expect lengths(tab, ".totals .bar") == ["20%", "0%", "80%", "0%"]
  expect rows(tab, ".posted-lines")
    == ["PO-7 | GLUE Wood glue | 10 | box | 10.00 | 120 | $100.00 | $20.00 | $80.00 | – | Matched"]
  expect rows(tab, ".credit-notes")
    == ["CN-1 | 2027-03-01 | Line 1, GLUE: $20.00 for 2 boxes | $20.00"]
  tab.visit("/orders/PO-7")
  expect rows(tab, ".items") == ["GLUE box of 12, $10.00 a box | 120 | 120 | 24 | 96 | "]

  deliver(tab, "DN-2", 2)
  expect figures_of(tab, "A-1") == credited
  post_glue(tab, "A-2", 2)
  expect figures_of(tab, "A-2") == "Invoiced $20.00, Payable now $20.00, Held $0.00"
}

test "a price that's credited is tested again, until its credit note is removed" {
  tab = open_delivered(10)
  post_glue(tab, "A-1", 10, price: 11)
  expect figures_of(tab, "A-1") == "Invoiced $110.00, Payable now $100.00, Held $10.00"
  credit(tab, "A-1", "CN-1", "5")
  still_high = "Invoiced $110.00, Credited $5.00, Payable now $100.00, Held $5.00"
  expect figures(tab) == still_high
  expect holds(tab) == [
    "GLUE Price too high $5.00 After credit, $105.00 for 120 pieces is 5% above the order’s $10.00 a box. The limit is 2%.",
  ]

  credit(tab, "A-1", "CN-2", "4")
  tolerated = "Invoiced $110.00, Credited $9.00, Payable now $101.00, Held $0.00"
  expect figures(tab) == tolerated
  expect tab.texts(css(".tolerance p")) == ["Used: $1.00 by this invoice. $24.00 is left."]

  tab.click("CN-2")
  tab.click("Remove credit note")
  expect figures(tab) == still_high
  tab.click("Undo")
  expect last_toast(tab) == "Undid removing CN-2." and figures(tab) == tolerated
}

test "a credited line doesn't take another's tolerance, but gets what another's credit frees" {
  var order = glue_order("PO-7")
  order.tolerance.cash = 1
  tab = open_orders([order])
  deliver(tab, "DN-1", 10)
  post_glue(tab, "A-1", 5, price: 11)
  post_glue(tab, "A-2", 5, price: 10.20)
  credit(tab, "A-1", "CN-1", "4.50")
  expect figures(tab) == "Invoiced $55.00, Credited $4.50, Payable now $50.00, Held $0.50"
  expect tab.texts(css(".holds .badge")) == ["Tolerance used up"]
  expect figures_of(tab, "A-2") == "Invoiced $51.00, Payable now $51.00, Held $0.00"

  tab.click("Enter a credit note")
  type_credit(tab, "CN-2", "1")
  expect tab.texts(css(".clearances li")) == ["Clears $0.50 on A-1, which leaves nothing held."]
  tab.click("Save credit note")
  expect figures(tab) == "Invoiced $51.00, Credited $1.00, Payable now $50.00, Held $0.00"
  expect figures_of(tab, "A-1") == "Invoiced $55.00, Credited $4.50, Payable now $50.50, Held $0.00"
}

fn five_pieces_credited() -> BrowserTab {
  tab = open_delivered(10)
  post_glue(tab, "A-1", 10)
  credit(tab, "A-1", "CN-1", "4.17", quantity: "5", unit: "piece")
  expect figures(tab) == "Invoiced $100.00, Credited $4.17, Payable now $95.83, Held $0.00"
  tab
}

test "a credit note is refused if it's repeated, credits too much or doesn't add up" {
  tab = five_pieces_credited()
  tab.click("Enter a credit note")
  type_credit(tab, "cn 01", "1")
  expect_refused(
    tab,
    "Save credit note",
    "Acme already has a credit note with the same number as cn 01.",
  )
  type_credit(tab, "CN-2", "90", quantity: "116", unit: "piece")
  too_many = "This would leave line 1 of A-1 credited for more than the quantity that it billed."
  expect tab.texts(css("dialog [role=status]")) == [too_many]
  expect_refused(tab, "Save credit note", too_many)
  type_credit(tab, "CN-2", "95.84")
  expect_refused(
    tab,
    "Save credit note",
    "Line 1 of A-1 billed $100.00, and this would leave it credited for $100.01.",
  )
  type_credit(tab, "CN-2", "5")
  tab.type("Printed total", "6")
  expect_refused(
    tab,
    "Save credit note",
    "The amounts come to $5.00, and the printed total is $6.00.",
  )

  type_credit(tab, "CN-2", "90", quantity: "115", unit: "piece")
  tab.click("Save credit note")
  expect figures(tab) == "Invoiced $100.00, Credited $94.17, Payable now $0.00, Held $5.83"
  expect holds(tab)
    == ["GLUE Price too high $5.83 Every piece has been credited, but not the whole amount."]
}

const is_locked = "A-1 has a credit note, so it can’t be corrected or removed."

test "an invoice that has a credit note can't be corrected or removed" {
  tab = five_pieces_credited()
  before = tab.stored(:unsent, "journal")
  tab.click(each("Correct", "Remove"))
  expect last_toast(tab) == is_locked and tab.is_visible("Invoice A-1")
  expect tab.stored(:unsent, "journal") == before
}

test "a correction that was begun before the credit note can't be posted" {
  tab = open_delivered(10)
  post_glue(tab, "A-1", 10)
  open_correction(tab, "A-1")
  credit(tab, "A-1", "CN-1", "5")
  tab.click("Key")
  expect tab.has_text(css(".correcting"), is_locked)
  tab.click("Post correction")
  expect last_toast(tab) == is_locked and tab.address() == "/"
}

test "a credit note stays once the pieces that it freed have been paid for" {
  tab = open_delivered(5)
  post_glue(tab, "A-1", 5)
  post_glue(tab, "A-2", 3)
  expect figures_of(tab, "A-2") == "Invoiced $30.00, Payable now $0.00, Held $30.00"
  credit(tab, "A-1", "CN-1", "20", quantity: "2")
  expect figures(tab) == "Invoiced $50.00, Credited $20.00, Payable now $30.00, Held $0.00"
  expect figures_of(tab, "A-2") == "Invoiced $30.00, Payable now $20.00, Held $10.00"
  pay_all(tab, "$50.00")

  open_invoice(tab, "A-1")
  tab.click("CN-1")
  paid = "$20.00 has been paid on A-2, and this would leave only"
  expect_refused(tab, "Remove credit note", "{paid} $0.00 payable.")
  type_credit(tab, "CN-1", "10", quantity: "1")
  expect_refused(tab, "Save credit note", "{paid} $10.00 payable.")
  type_credit(tab, "CN-1", "30", quantity: "3")
  tab.click("Save credit note")
  expect rows(tab, ".credit-notes")
    == ["CN-1 | 2027-03-01 | Line 1, GLUE: $30.00 for 3 boxes | $30.00"]
}

test "a probable duplicate stays held, whichever of the two is credited" {
  tab = open_delivered(10)
  for number in ["A-1", "A-2"] { post_glue(tab, number, 5) }
  credit(tab, "A-1", "CN-1", "10", quantity: "1")
  expect figures_of(tab, "A-2") == "Invoiced $50.00, Payable now $0.00, Held $50.00"
  credit(tab, "A-2", "CN-2", "20", quantity: "2")
  expect figures(tab) == "Invoiced $50.00, Credited $20.00, Payable now $0.00, Held $30.00"
  expect tab.texts(css(".holds .badge")) == ["Probable duplicate"]
  tab.click("Not a duplicate")
  tab.click("Release it")
  expect figures(tab) == "Invoiced $50.00, Credited $20.00, Payable now $30.00, Held $0.00"
}

test "a note's rows are for its invoice's lines, and one on no order has only its own unit" {
  tab = open_delivered(10)
  tab.type("Invoice number", "A-1")
  tab.type("Printed total", "65")
  tab.paste(
    css("[role=grid]"),
    "PO-7\tGLUE\t2\tbox\t10\nPO-7\tGLUE\t3\tbox\t10\nPO-7\tPALLET\t3\tpiece\t5",
  )
  tab.click("Post invoice")
  open_invoice(tab, "A-1")
  tab.click("Enter a credit note")
  expect tab.texts(css("dialog select:not([aria-label='Unit 1']) option"))
    == ["boxes of 12", "pieces", "pieces"]
  tab.type("Credit note number", "CN-1")
  tab.type("Printed total", "16.50")
  tab.type("Amount 2", "1.50")
  tab.type("Quantity 3", "3")
  tab.type("Amount 3", "15")
  tab.click("Save credit note")
  expect rows(tab, ".posted-lines").map(row => row[row.find('$') else 0..]) == [
    "$20.00 | – | $20.00 | – | Matched",
    "$30.00 | $1.50 | $28.50 | – | Matched",
    "$15.00 | $15.00 | – | – | Credited",
  ]
  expect rows(tab, ".credit-notes") == [
    "CN-1 | 2027-03-01 | Line 2, GLUE: $1.50 off the price; Line 3, PALLET: $15.00 for 3 pieces | $16.50",
  ]
}

test "a credit note isn't saved over another tab's correction of it" {
  first = five_pieces_credited()
  first.click("CN-1")
  second = open_tab("/invoices/2")
  second.click("CN-1")
  type_credit(second, "CN-1", "7")
  second.click("Save credit note")
  expect_refused(first, each("Save credit note", "Remove credit note"), changed_elsewhere)
}

test "a credit note isn't put on an invoice that another tab has corrected or removed" {
  first = open_delivered(10)
  post_glue(first, "A-1", 10)
  open_invoice(first, "A-1")
  first.click("Enter a credit note")
  type_credit(first, "CN-1", "7")
  second = open_tab("/invoices/2")
  second.click(each("Remove", "Correct"))
  if second.address() == "/" {
    second.type("Invoice number", "B-5")
    second.click("Post correction")
  }

  expect_refused(first, "Save credit note", changed_elsewhere)
}

test "the shortcut asks for an invoice if none is open" {
  tab = open_tab(each("/", "/orders/PO-1041", "/invoices/1"))
  tab.press("alt+c")
  expect tab.address() == "/invoices" and tab.count(css("dialog")) == 0
  expect last_toast(tab) == "Open the invoice that the credit note is for, and enter it there."
}

test "the tick is set by keyboard, and the figures follow it before it's saved" {
  tab = open_delivered(6)
  post_glue(tab, "A-1", 10)
  expect figures_of(tab, "A-1") == "Invoiced $100.00, Payable now $60.00, Held $40.00"
  tab.press("alt+c")
  type_credit(tab, "CN-1", "20", quantity: "2")
  expect not tab.is_checked("Went back 1")
  expect figures(tab, within: "dialog")
    == "Invoiced $100.00, Credited $20.00, Payable now $60.00, Held $20.00"
  tab.press_in("Amount 1", "tab")
  tab.press("space")
  ticked = "Invoiced $100.00, Credited $20.00, Payable now $40.00, Held $40.00"
  expect figures(tab, within: "dialog") == ticked
  tab.press("ctrl+enter")
  expect tab.count(css("dialog")) == 0 and figures(tab) == ticked
  deliver(tab, "DN-2", 4)
  expect figures(tab) == "Invoiced $100.00, Credited $20.00, Payable now $80.00, Held $0.00"
}

test "Enter goes on to the tick, and doesn't save the credit note before it" {
  tab = open_delivered(10)
  post_glue(tab, "A-1", 10)
  open_invoice(tab, "A-1")
  tab.press("alt+c")
  tab.type("Credit note number", "CN-1")
  tab.press_in("Printed total", "2")
  key_in(tab, "0|2||20|")
  expect tab.count(css("dialog")) == 1 and tab.is_focused("Went back 1")
  tab.press("space")
  key_in(tab, "||")
  expect rows(tab, ".credit-notes")
    == ["CN-1 | 2027-03-01 | Line 1, GLUE: $20.00 for 2 boxes that went back | $20.00"]
}

test "a tick needs a quantity, and a line that's on its order" {
  tab = open_delivered(10)
  tab.type("Invoice number", "A-1")
  tab.type("Printed total", "115")
  tab.paste(css("[role=grid]"), "PO-7\tGLUE\t10\tbox\t10\nPO-7\tFREIGHT\t1\tpiece\t15")
  tab.click("Post invoice")
  open_invoice(tab, "A-1")
  tab.click("Enter a credit note")
  type_credit(tab, "CN-1", "5")
  tab.click("Went back 1")
  expect_refused(
    tab,
    "Save credit note",
    "Line 1 is ticked, so it needs the quantity that went back.",
  )

  expect tab.is_disabled("Went back 2")
  tab.click("Went back 1")
  tab.type("Amount 1", "")
  tab.type("Printed total", "15")
  tab.type("Quantity 2", "1")
  tab.type("Amount 2", "15")
  tab.click("Save credit note")
  expect figures(tab) == "Invoiced $115.00, Credited $15.00, Payable now $100.00, Held $0.00"
}

test "a tick is refused for pieces that never came, or that another invoice has" {
  tab = open_delivered(2)
  post_glue(tab, "A-1", 2)
  post_glue(tab, "A-2", 5)
  (quantity, message) = each(
    (
      "3",
      "Credit notes would have 36 of PO-7’s pieces of GLUE going back, and only 24 delivered and not rejected.",
    ),
    (
      "1",
      "The pieces that went back are payable on A-1, and a new credit note can’t take them from another invoice. Enter it without the tick, and then correct the delivery.",
    ),
  )
  open_invoice(tab, "A-2")
  tab.click("Enter a credit note")
  type_credit(tab, "CN-1", "10", quantity: quantity)
  tab.click("Went back 1")
  expect tab.texts(css("dialog [role=status]")) == [message]
  expect_refused(tab, "Save credit note", message)
}

// 24 pieces were rejected at the door, the rest are paid for, and CN-1 for those 24 is ticked.
fn with_rejects_ticked() -> BrowserTab {
  tab = open_delivered(10, rejected: 24)
  post_glue(tab, "A-1", 10)
  pay(tab, "A-1", "$80.00")
  tab.press("alt+c")
  tab.type("Credit note number", "CN-1")
  tab.type("Printed total", "20")
  tab.focus("Quantity 1")
  key_in(tab, "2||20|")
  tab.press("space")
  tab.press("ctrl+enter")
  expect question(tab).contains("24 pieces of GLUE are already rejected")
  tab
}

test "a tick is asked about if its item has rejects, and Enter is a no" {
  tab = with_rejects_ticked()
  tab.press("enter")
  expect question(tab) == "" and tab.count(css(".credit-notes")) == 0
  expect tab.value("Quantity 1") == "2" and tab.is_checked("Went back 1")
  tab.press("space")
  tab.press("ctrl+enter")
  expect tab.count(css("dialog")) == 0
  expect figures(tab)
    == "Invoiced $100.00, Credited $20.00, Paid $80.00, Payable now $0.00, Held $0.00"
}

test "a yes counts them as further pieces, and correcting the note's date doesn't ask again" {
  tab = with_rejects_ticked()
  answer(tab, true)
  further = "Invoiced $100.00, Credited $20.00, Paid $80.00, Payable now $0.00, Held $20.00, Owed back $20.00"
  expect figures(tab) == further
  tab.click("CN-1")
  tab.type("Date", "2027-01-06")
  tab.click("Save credit note")
  expect tab.count(css("dialog")) == 0 and figures(tab) == further
}

test "a yes doesn't answer for rejects that another tab entered while the question was open" {
  first = with_rejects_ticked()
  deliver(open_tab("/"), "DN-2", 1, rejected: 1)
  answer(first, true)
  expect question(first).contains("25 pieces of GLUE are already rejected on PO-7.")
}

test "one question names the rejects on each of a note's orders, and one yes answers it" {
  tab = open_orders([glue_order("PO-7"), glue_order("PO-8")])
  deliver(tab, "DN-1", 10, rejected: 1)
  deliver(tab, "DN-1", 10, order: "PO-8", rejected: 24)
  fill(tab, [("Invoice number", "A-1"), ("Printed total", "100")])
  tab.paste(css("[role=grid]"), "PO-7\tGLUE\t5\tbox\t10\nPO-8\tGLUE\t5\tbox\t10")
  tab.click("Post invoice")
  open_invoice(tab, "A-1")
  tab.click("Enter a credit note")
  fill(tab, [("Credit note number", "CN-1"), ("Printed total", "20")])
  for line in [1, 2] {
    fill(tab, [("Quantity {line}", "1"), ("Amount {line}", "10")])
    tab.click("Went back {line}")
  }

  tab.click("Save credit note")
  expect question(tab).contains(
    "1 piece of GLUE is already rejected on PO-7. 24 pieces of GLUE are already rejected on PO-8."
  )
  answer(tab, true)
  expect question(tab) == "" and last_toast(tab) == "Entered CN-1."
  expect figures(tab) == "Invoiced $100.00, Credited $20.00, Payable now $80.00, Held $0.00"
}
