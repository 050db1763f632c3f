import json
import test_tabs { BrowserTab, css, open_tab }
import ../helpers {
  changed_elsewhere, credit, expect_refused, last_toast, open_correction, open_delivered,
  open_delivery, post_glue, question, rows,
}
import ../rules/journal { Journal }

with test_tabs

table Paper | address: Href     | opener: Str | field: Str        | saver: Str {
  order     | "/orders/PO-1044" | "Amend"     | "Quantity 1"      | "Save order"
  delivery  | "/deliveries"     | "DN-5580"   | "CTN-40 received" | "Save delivery"
}

fn open_form(paper: Paper) -> BrowserTab {
  tab = open_tab(paper.address)
  tab.click(paper.opener)
  tab
}

test "no form saves over a paper that has changed since it was opened" {
  paper = each(Paper.all)
  (first, second) = (open_form(paper), open_form(paper))
  second.type(paper.field, "7")
  second.click(paper.saver)
  theirs = second.stored(:unsent, "journal")

  first.type(paper.field, "8")
  first.click(if paper == :delivery { each(paper.saver, "Remove delivery") } else { paper.saver })
  expect first.stored(:unsent, "journal") == theirs and first.value(paper.field) == "8"
  expect first.has_text(css("dialog [role=alert]"), "changed in another tab")
}

test "a form is still saved after another tab has changed some other paper" {
  paper = each(Paper.all)
  first = open_form(paper)
  open_tab("/").click("Post invoice")
  first.type(paper.field, "8")
  first.click(paper.saver)
  first.click(paper.opener)
  expect first.value(paper.field) == "8"
}

test "a delivery that another tab has removed can't be saved or removed, and stays removed" {
  first = open_delivered(10)
  open_delivery(first, "DN-1")
  second = open_tab("/")
  open_delivery(second, "DN-1")
  second.click("Remove delivery")
  expect last_toast(second) == "Removed DN-1."
  expect_refused(first, each("Save delivery", "Remove delivery"), changed_elsewhere)
  expect rows(second, "main").is_empty()
}

// Each of these forms also has a slip in it.
test "a delivery's form tells of another tab's change first, and a credit note's of its slip" {
  first = open_tab("/deliveries")
  first.click("DN-5580")
  first.type("Delivery note", "")
  second = open_tab("/invoices/4")
  second.click("HC-310")
  second.type("Credit note number", "")
  open_tab("/").store(:unsent, "journal", json.encode(Journal.empty()))
  expect_refused(first, "Save delivery", changed_elsewhere)
  expect_refused(second, "Save credit note", "Enter the credit note’s number.")
}

test "a yes doesn't credit an invoice that was corrected while the question was open" {
  first = open_delivered(10, rejected: 24)
  post_glue(first, "A-1", 10)
  credit(first, "A-1", "CN-1", "20", quantity: "2", is_return: true)
  expect question(first).starts_with("Are these further pieces?")
  second = open_tab("/")
  open_correction(second, "A-1")
  second.type("Invoice number", "B-5")
  second.click("Post correction")
  expect_refused(first, "Save it", changed_elsewhere)
}
