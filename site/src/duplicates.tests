// Probable duplicates and their releases, as the clerk meets them on the page.
import test_tabs { BrowserTab, css, open_tab }
import ./helpers {
  deliver, figures, figures_of, last_toast, open_correction, open_delivered, open_invoice, pay,
  post_glue, release, restored_elsewhere, totals,
}

with test_tabs

test "a duplicate that's released by mistake still can't be paid for the same pieces" {
  tab = open_tab("/invoices")
  tab.click("418-R")
  tab.click("Not a duplicate")
  tab.click("Cancel")
  expect tab.texts(css(".holds .badge")) == ["Probable duplicate"]
  tab.click("Not a duplicate")
  tab.click("Release it")
  expect tab.texts(css(".holds .badge")) == ["More than ordered", "More than ordered"]
  expect totals(tab) == ["$2,242.50", "$0.00", "$2,242.50"]
}

test "a duplicate can be removed" {
  tab = open_tab("/invoices")
  tab.click("418-R")
  tab.click("Remove")
  expect totals(tab) == ["$4,909.90", "$18.00", "$1,825.00", "$2,492.40", "$592.50", "$18.00"]
  tab.back()
  expect tab.is_visible("That invoice isn’t in the books")
}

// 10 boxes have come, and these bill 4 and then 3.
fn with_two_invoices(first: Str, second: Str) -> BrowserTab {
  tab = open_delivered(10)
  post_glue(tab, first, 4)
  post_glue(tab, second, 3)
  open_invoice(tab, second)
  tab
}

test "the same number is held with another total, whatever its zeros and look-alike letters" {
  (first, second) = each(("2026-007", "2026-7"), ("INV-1042", "INV-l042"), ("2026-007", "2026/O7"))
  tab = with_two_invoices(first, second)
  expect totals(tab) == ["$30.00", "$0.00", "$30.00"]
  expect tab.has_text(css(".alert"), "{first} (2027-03-01, $40.00) has the same number")
  tab.click("Not a duplicate")
  tab.click("Release it")
  tab.reload()
  expect totals(tab) == ["$30.00", "$30.00", "$0.00"]
}

test "numbers that differ in where their zeros are aren't the same" {
  (first, second) = each(("2026-01-12", "2026-11-02"), ("30", "03"))
  expect totals(with_two_invoices(first, second)) == ["$30.00", "$30.00", "$0.00"]
}

fn backdate(tab: BrowserTab, number: Str) {
  open_correction(tab, number)
  tab.type("Invoice date", "2026-12-05")
  tab.click("Post correction")
  expect tab.is_visible("Acme, 2026-12-05")
}

test "a release still answers for the second invoice once the first is corrected or removed" {
  tab = open_delivered(10)
  for number in ["A-1", "A-2", "A-3"] { post_glue(tab, number, 2) }
  for number in ["A-2", "A-3"] { release(tab, number) }
  is_paid = each(false, true)
  if is_paid { pay(tab, "A-3", "$20.00") }
  if each(false, true) {
    backdate(tab, "A-1")
  } else {
    open_invoice(tab, "A-1")
    tab.click("Remove")
    expect last_toast(tab) == "Removed A-1."
  }

  tab.reload()
  payable = "Invoiced $20.00, Payable now $20.00, Held $0.00"
  paid = "Invoiced $20.00, Paid $20.00, Payable now $0.00, Held $0.00"
  for it in [tab, restored_elsewhere(tab, "laptop")] {
    expect figures_of(it, "A-2") == payable
    expect figures_of(it, "A-3") == if is_paid { paid } else { payable }
  }
}

// 5 boxes have come. A-2 is like A-1, and was held while A-3 took the last of them.
fn with_second_held() -> BrowserTab {
  tab = open_delivered(5)
  for (number, boxes) in [("A-1", 2), ("A-2", 2), ("A-3", 3)] { post_glue(tab, number, boxes) }
  tab
}

test "a released invoice keeps its turn once it's like no other" {
  tab = with_second_held()
  release(tab, "A-2")
  expect ["A-1", "A-2", "A-3"].map(number => figures_of(tab, number)) == [
    "Invoiced $20.00, Payable now $20.00, Held $0.00",
    "Invoiced $20.00, Payable now $0.00, Held $20.00",
    "Invoiced $30.00, Payable now $30.00, Held $0.00",
  ]
  for (number, amount) in [("A-3", "$30.00"), ("A-1", "$20.00")][..each(0, 1, 2)] {
    pay(tab, number, amount)
  }

  before = ["A-1", "A-2", "A-3"].map(number => figures_of(tab, number))
  backdate(tab, "A-1")
  expect ["A-1", "A-2", "A-3"].map(number => figures_of(tab, number)) == before
  open_invoice(tab, "A-2")
  expect tab.texts(css(".holds .badge")) == ["Not delivered"]
  deliver(tab, "DN-2", 2)
  expect figures_of(tab, "A-2") == "Invoiced $20.00, Payable now $20.00, Held $0.00"
}

test "a yes that comes after another tab's doesn't cost the invoice its turn" {
  first = with_second_held()
  open_invoice(first, "A-2")
  first.click("Not a duplicate")
  second = open_tab("/")
  release(second, "A-2")
  post_glue(second, "A-4", 1)
  first.click("Release it")
  expect last_toast(first) == "A-2 is no longer held as a duplicate."
  deliver(second, "DN-2", 2)
  expect figures_of(second, "A-2") == "Invoiced $20.00, Payable now $20.00, Held $0.00"
}

test "a release is undone and redone, and then outlasts the invoice that it answered for" {
  tab = open_delivered(10)
  for number in ["A-1", "A-2"] { post_glue(tab, number, 2) }
  release(tab, "A-2")
  tab.click("Undo")
  expect last_toast(tab) == "Undid releasing A-2."
  expect figures(tab) == "Invoiced $20.00, Payable now $0.00, Held $20.00"
  expect tab.texts(css(".holds .badge")) == ["Probable duplicate"]

  tab.click("Redo")
  payable = "Invoiced $20.00, Payable now $20.00, Held $0.00"
  expect figures(tab) == payable
  open_invoice(tab, "A-1")
  tab.click("Remove")
  expect last_toast(tab) == "Removed A-1." and figures_of(tab, "A-2") == payable
}
