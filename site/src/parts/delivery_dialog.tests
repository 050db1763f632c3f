import test_tabs { BrowserTab, css, open_tab, role }
import ../helpers {
  answer, credit, deliver, figures, figures_of, glue_order, grand_totals, holds, key_in, last_toast,
  open_delivered, open_delivery, open_orders, post_glue, question, rows, totals, type_delivery,
}

with test_tabs

test "a delivery says what it will clear, and then clears that" {
  tab = open_tab("/invoices")
  tab.click("00418")
  tab.click("Enter a delivery")
  expect tab.texts(css(".tallies small")) == ["204 pieces still to come", "0 pieces still to come"]
  tab.type("Delivery note", "BW-902")
  tab.type("GLV-NIT received", "17")
  tab.type("GLV-NIT rejected", "4")
  expect tab.texts(css(".clearances li")) == ["Clears $500.00 on 00418, which leaves $92.50 held."]
  tab.click("Save delivery")
  expect last_toast(tab) == "Entered BW-902. It clears $500.00 of holds."
  expect totals(tab) == ["$2,242.50", "$2,150.00", "$92.50"]
  expect holds(tab)[0]
    == "GLV-NIT Rejected $10.00 4 pieces rejected on delivery, and not yet replaced."
}

test "a delivery clears holds on the invoice that's still in the grid" {
  tab = open_tab("/")
  tab.press("alt+n")
  tab.type("Order", "PO-1041")
  tab.type("Delivery note", "DN-1")
  tab.type("WRAP-50 received", "12")
  tab.type("TAPE-48 received", "5")
  tab.click("Save delivery")
  expect totals(tab) == ["$3,061.80", "$3,061.80", "$0.00"] and tab.is_visible("Nothing is held.")
}

test "each slip is explained, and the same note can't be entered twice" {
  tab = open_tab("/deliveries")
  tab.click("Enter a delivery")
  for (field, typed, complaint) in [
    ("Delivery note", "bw 881", "Choose the order."),
    ("Order", "PO-1043", "Enter how much of at least one item came."),
    ("GLV-NIT received", "1.5", "GLV-NIT needs a whole number received."),
    ("GLV-NIT received", "1", "Delivery note bw 881 has already been entered for PO-1043."),
    ("GLV-NIT rejected", "13", "GLV-NIT has more pieces rejected than received."),
  ] {
    tab.type(field, typed)
    tab.click("Save delivery")
    expect tab.texts(css("dialog [role=alert]")) == [complaint]
  }

  tab.click("Cancel")
  expect rows(tab, "main").size == 6
}

test "a delivery that's opened and saved keeps its rejected pieces on hold" {
  tab = open_tab("/deliveries")
  tab.click("BW-881")
  expect tab.value("GLV-NIT rejected") == "24" and tab.value("GOG-CLR rejected") == ""
  expect tab.texts(css(".clearances li")) == ["This changes no hold on a posted invoice."]
  tab.click("Save delivery")
  tab.click("Invoices")
  expect totals(tab) == ["$7,152.40", "$18.00", "$1,825.00", "$2,492.40", "$2,835.00", "$18.00"]
}

test "pieces that are rejected later go back on hold" {
  tab = open_tab("/deliveries")
  tab.click("BW-881")
  expect tab.value("GLV-NIT received") == "300" and tab.value("GLV-NIT unit") == "piece"
  tab.type("GLV-NIT rejected", "30")
  expect tab.texts(css(".clearances li"))
    == ["Holds another $15.00 on 00418, which leaves $607.50 held."]
  tab.click("Save delivery")
  tab.click("Invoices")
  expect totals(tab) == ["$7,152.40", "$18.00", "$1,825.00", "$2,477.40", "$2,850.00", "$18.00"]
}

test "a delivery can be removed, unless it has been paid for" {
  tab = open_tab("/deliveries")
  tab.click("DN-5580")
  tab.click("Remove delivery")
  expect rows(tab, "main").size == 5 and tab.count(role(:dialog)) == 0
  tab.click("DN-5512")
  tab.click("Remove delivery")
  expect tab.texts(css("dialog [role=alert]"))
    == ["$1,398.00 has been paid on HP-20871, and this would leave only $610.00 payable."]
}

test "a note that was left open doesn't undo the rejects that another tab has entered" {
  first = open_tab("/deliveries")
  second = open_tab("/deliveries")
  first.click("BW-881")
  second.click("BW-881")
  second.type("GLV-NIT rejected", "300")
  second.click("Save delivery")
  first.type("Date", "2027-02-18")
  first.click("Save delivery")
  expect rows(second, "main")[2].ends_with("| 450 | 300")
}

test "a note that's entered again under another spelling doesn't count twice" {
  tab = open_orders([glue_order("PO-7")])
  deliver(tab, "DN-5512", 5)
  post_glue(tab, "A-1", 10)
  deliver(tab, each("5512", "DN-05512", "DN-55\u{200b}12"), 5)
  tab.reload()
  expect grand_totals(tab) == ["$100.00", "$50.00", "$50.00"]
}

// The notes that the question names, which are none if nothing is asked.
fn notes_named(tab: BrowserTab) -> List<Text> {
  text = question(tab)
  text.split_text("Delivery note ").list()[1..].map(it => it.cut_text(" has the same digits").0)
}

test "the clerk is shown the note with the same digits, and a no leaves the form as it was typed" {
  tab = open_orders([glue_order("PO-7")])
  type_delivery(tab, "DN-5512", 5)
  tab.type("Date", "2027-02-20")
  tab.click("Save delivery")
  post_glue(tab, "A-1", 10)
  note = each("5512", "DN-05512", "DN-55\u{200b}12")
  deliver(tab, note, 5)
  expect notes_named(tab) == ["DN-5512 (2027-02-20)"]
  if each(false, true) { tab.press("escape") } else { answer(tab, false) }
  expect tab.value("Delivery note") == note and tab.value("GLUE received") == "5"

  tab.type("Delivery note", "dn 5512")
  tab.click("Save delivery")
  expect notes_named(tab) == []
  expect tab.texts(css("dialog [role=alert]"))
    == ["Delivery note dn 5512 has already been entered for PO-7."]
  tab.click("Cancel")
  expect grand_totals(tab) == ["$100.00", "$50.00", "$50.00"]
}

test "no number of Enters is a yes" {
  tab = open_orders([glue_order("PO-7")])
  deliver(tab, "DN-5512", 5)
  before = tab.stored(:unsent, "journal")
  type_delivery(tab, "5512", 5)
  key_in(tab, "|||")
  for presses in 1..=4 {
    tab.press("enter")
    expect notes_named(tab).size == presses % 2 and tab.stored(:unsent, "journal") == before
  }
}

test "two depots may share digits, and a correction is asked about only if it changes the number" {
  tab = open_orders([glue_order("PO-7"), glue_order("PO-8")])
  deliver(tab, "N-12", 5)
  deliver(tab, "S-12", 4)
  answer(tab, true)
  post_glue(tab, "A-1", 10)
  expect grand_totals(tab) == ["$100.00", "$90.00", "$10.00"]

  open_delivery(tab, "S-12")
  tab.type("GLUE received", "60")
  tab.click("Save delivery")
  expect grand_totals(tab) == ["$100.00", "$100.00", "$0.00"]

  for (note, order) in [("N-13", "PO-7"), ("S-12", "PO-8"), ("NORTH", "PO-7"), ("SOUTH", "PO-7")] {
    deliver(tab, note, 1, order: order)
    expect last_toast(tab) == "Entered {note}."
  }

  open_delivery(tab, "N-13")
  tab.type("Delivery note", "W-012")
  tab.click("Save delivery")
  expect notes_named(tab) == ["N-12 (2027-03-01)", "S-12 (2027-03-01)"]
  answer(tab, true)
  expect tab.is_visible("W-012") and not tab.is_visible("N-13")
}

test "a yes doesn't answer for a note that another tab entered while the question was open" {
  first = open_orders([glue_order("PO-7")])
  second = open_tab("/")
  deliver(first, "N-12", 2)
  deliver(first, "S-12", 2)
  deliver(second, "12", 2)
  answer(second, true)
  answer(first, true)
  expect notes_named(first) == ["N-12 (2027-03-01)", "12 (2027-03-01)"]
  answer(first, true)
  first.click("Deliveries")
  expect rows(first, "main").size == 3
}

test "a yes doesn't save over what another tab changed while the question was open" {
  first = open_tab("/deliveries")
  second = open_tab("/deliveries")
  first.click("DN-5580")
  first.type("Delivery note", "5547")
  first.click("Save delivery")
  second.click("DN-5580")
  second.type("CTN-40 rejected", "250")
  second.click("Save delivery")
  answer(first, true)
  expect first.has_text(css("dialog [role=alert]"), "changed in another tab")
  expect rows(second, "main")[0].ends_with("| 250 | 250")
}

test "more rejects on a delivery are asked about if its order has ticked pieces" {
  tab = open_delivered(10)
  post_glue(tab, "A-1", 10)
  credit(tab, "A-1", "CN-1", "20", quantity: "2", is_return: true)
  ticked = "Invoiced $100.00, Credited $20.00, Payable now $80.00, Held $0.00"
  expect figures(tab) == ticked

  open_delivery(tab, "DN-1")
  tab.type("GLUE rejected", "24")
  tab.click("Save delivery")
  expect question(tab).contains("24 pieces of GLUE are already ticked")
  tab.press("enter")
  expect tab.value("GLUE rejected") == "24"
  expect figures(open_tab("/invoices/2")) == ticked
  tab.click("Save delivery")
  answer(tab, true)
  expect figures_of(tab, "A-1")
    == "Invoiced $100.00, Credited $20.00, Payable now $60.00, Held $20.00"

  open_delivery(tab, "DN-1")
  tab.type("Date", "2027-01-06")
  tab.click("Save delivery")
  expect tab.count(css("dialog")) == 0
  deliver(tab, "DN-2", 2, rejected: 12)
  expect tab.count(css("dialog")) == 0
}

test "a correction that raises both questions needs both yeses, and a no forgets the first" {
  tab = open_delivered(5)
  deliver(tab, "DN-2", 5)
  post_glue(tab, "A-1", 10)
  credit(tab, "A-1", "CN-1", "20", quantity: "2", is_return: true)
  before = tab.stored(:unsent, "journal")
  open_delivery(tab, "DN-2")
  tab.type("Delivery note", "S-1")
  tab.type("GLUE rejected", "12")
  for is_further in [false, true] {
    expect tab.stored(:unsent, "journal") == before
    expect tab.value("Delivery note") == "S-1" and tab.value("GLUE rejected") == "12"
    expect figures_of(open_tab("/"), "A-1")
      == "Invoiced $100.00, Credited $20.00, Payable now $80.00, Held $0.00"
    tab.click("Save delivery")
    expect question(tab).starts_with("Is S-1 a different delivery?")
    answer(tab, true)
    expect question(tab).starts_with("Are these further pieces?")
    answer(tab, is_further)
  }

  expect last_toast(tab) == "Entered S-1."
  expect figures_of(tab, "A-1")
    == "Invoiced $100.00, Credited $20.00, Payable now $70.00, Held $10.00"
}

// A-1 is waiting for 10 boxes, A-2 is ready in the grid, and DN-1 has been begun.
fn at_received() -> BrowserTab {
  tab = open_orders([glue_order("PO-7")])
  post_glue(tab, "A-1", 10)
  key_in(tab, "Acme|A-2|")
  tab.press_in("Invoice date", "enter")
  key_in(tab, "10|7|GLUE|1||10|")
  expect tab.has_text(css("#readiness"), "The lines add up")
  tab.press("alt+n")
  tab.type("Order", "PO-7")
  tab.type("Delivery note", "DN-1")
  tab.focus("GLUE received")
  tab
}

test "Enter goes on to a delivery's rejects, and then to Save" {
  tab = at_received()
  before = tab.stored(:unsent, "journal")
  key_in(tab, "10||24|")
  expect tab.stored(:unsent, "journal") == before and tab.is_focused("Save delivery")
  tab.press("enter")
  expect figures_of(tab, "A-1") == "Invoiced $100.00, Payable now $80.00, Held $20.00"
  expect tab.texts(css(".holds .badge")) == ["Rejected"]
}

test "Ctrl+Enter saves a delivery, and doesn't post what's in the grid even if it's held down" {
  tab = at_received()
  key_in(tab, "10")
  tab.key_down("ctrl")
  tab.key_down("enter")
  tab.key_repeat("enter")
  for key in ["enter", "ctrl"] { tab.key_up(key) }
  expect tab.count(css("dialog")) == 0 and tab.value("Invoice number") == "A-2"
  expect grand_totals(tab) == ["$100.00", "$100.00", "$0.00"]
}
