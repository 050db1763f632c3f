import test_tabs { BrowserTab, css, open_tab }

with test_tabs

table Paper | address: Href     | opener: Str | field: Str        | saver: Str {
  order     | "/orders/PO-1044" | "Amend"     | "Quantity 1"      | "Save order"
  delivery  | "/deliveries"     | "DN-5580"   | "CTN-40 received" | "Save delivery"
}

fn open_form(paper: Paper) -> BrowserTab {
  tab = open_tab(paper.address)
  tab.click(paper.opener)
  tab
}

test "no form saves over a paper that has changed since it was opened" {
  paper = each(Paper.all)
  (first, second) = (open_form(paper), open_form(paper))
  second.type(paper.field, "7")
  second.click(paper.saver)
  theirs = second.stored(:unsent, "journal")

  first.type(paper.field, "8")
  first.click(if paper == :delivery { each(paper.saver, "Remove delivery") } else { paper.saver })
  expect first.stored(:unsent, "journal") == theirs and first.value(paper.field) == "8"
  expect first.has_text(css("dialog [role=alert]"), "changed in another tab")
}

test "a form is still saved after another tab has changed some other paper" {
  paper = each(Paper.all)
  first = open_form(paper)
  open_tab("/").click("Post invoice")
  first.type(paper.field, "8")
  first.click(paper.saver)
  first.click(paper.opener)
  expect first.value(paper.field) == "8"
}
