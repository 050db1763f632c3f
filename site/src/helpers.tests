// Ways to work the page, and to read it back.
import json
import test_tabs { BrowserTab, css, open_tab }
import ./rules/documents { Item, Order, Tolerance }
import ./rules/journal { Journal }
import ./rules/money { Money }

// The text of each cell in each row of a table, joined by bars.
pub fn rows(tab: BrowserTab, table: Str) -> List<Text> {
  count = tab.count(css("{table} tbody tr:has(td)"))
  if count == 0 { return [] }
  cells = tab.texts(css("{table} tbody tr td"))
  cells.chunks(cells.size / count).map(row => row.join(" | "))
}

pub fn totals(tab: BrowserTab) -> List<Text> { tab.texts(css(".totals dd")) }

// Presses a key for each character, where a bar stands for Enter.
pub fn key_in(tab: BrowserTab, keys: Str) {
  for c in keys.chars {
    tab.press(if c == '|' { "enter" } else { "{c}" })
  }
}

pub fn fill(tab: BrowserTab, fields: [(Str, Str)]) {
  for (label, text) in fields { tab.type(label, text) }
}

pub fn grid_cell(line: Int, column: Int) -> Text {
  css(".lines tbody tr:nth-child({line} of :has(td)) td:nth-child({column})")
}

// The newest toast is drawn first.
pub fn last_toast(tab: BrowserTab) -> Text {
  (tab.texts(css(".toast")).first() else "").replace(" ×", "")
}

pub fn holds(tab: BrowserTab) -> List<Text> { tab.texts(css(".holds li")) }

// The widths of the colored lengths along a bar.
pub fn lengths(tab: BrowserTab, bar: Str) -> List<Text> {
  List.filled_by(tab.count(css("{bar} > span")), at => {
    style = tab.attribute(css("{bar} > span:nth-child({at + 1})"), "style") else ""
    style.replace("width:", "").replace(";", "").trim()
  })
}

// It's from Acme, for 10 boxes of GLUE at $10, with 12 pieces in a box.
pub fn glue_order(number: Str) -> Order {
  glue = Item { code: "GLUE", name: "Wood glue", box_size: 12, quantity: 10, unit: :box, price: 10 }
  Order { number, supplier: "Acme", tolerance: Tolerance { percent: 2, cash: 25 }, items: [glue] }
}

// Opens the page on these books, with an empty grid.
pub fn open_books(saved: Str) -> BrowserTab {
  tab = open_tab("/")
  tab.store(:unsent, "journal", saved)
  tab.reload()
  tab.click("Clear")
  tab
}

pub fn open_orders(orders: List<Order>) -> BrowserTab {
  open_books(json.encode(Journal { ..Journal.empty(), orders }))
}

pub fn open_order(tab: BrowserTab, number: Str) {
  tab.click("Orders")
  tab.click(number)
}

// Fills in the form for a new delivery, and doesn't save it.
pub fn type_delivery(tab: BrowserTab, note: Str, boxes: Int, order: Str = "PO-7") {
  tab.press("alt+n")
  tab.type("Order", order)
  tab.type("Delivery note", note)
  tab.type(css("[aria-label$=received]"), "{boxes}")
}

pub fn deliver(tab: BrowserTab, note: Str, boxes: Int, order: Str = "PO-7", rejected: Int = 0) {
  type_delivery(tab, note, boxes, order: order)
  if rejected > 0 { tab.type(css("[aria-label$=rejected]"), "{rejected}") }
  tab.click("Save delivery")
}

// Opens the page on books that have only PO-7, and its delivery DN-1.
pub fn open_delivered(boxes: Int, rejected: Int = 0) -> BrowserTab {
  tab = open_orders([glue_order("PO-7")])
  deliver(tab, "DN-1", boxes, rejected: rejected)
  tab
}

// Opens a delivery's form, to correct it.
pub fn open_delivery(tab: BrowserTab, note: Str) {
  tab.click("Deliveries")
  tab.click(note)
}

// Posts an invoice for boxes of GLUE, from the order's supplier.
pub fn post_glue(tab: BrowserTab, number: Str, boxes: Int, price: Money = 10, order: Str = "PO-7") {
  tab.click("Key")
  tab.type("Invoice number", number)
  tab.type("Printed total", "{price * boxes}")
  tab.paste(css("[role=grid]"), "{order}\tGLUE\t{boxes}\tbox\t{price}")
  tab.click("Post invoice")
}

pub fn open_invoice(tab: BrowserTab, number: Str) {
  tab.click("Invoices")
  tab.click(number)
}

pub fn open_correction(tab: BrowserTab, number: Str) {
  open_invoice(tab, number)
  tab.click("Correct")
}

pub fn release(tab: BrowserTab, number: Str) {
  open_invoice(tab, number)
  tab.click("Not a duplicate")
  tab.click("Release it")
}

// Both of these expect the button to show `amount`.
pub fn pay(tab: BrowserTab, number: Str, amount: Str) {
  open_invoice(tab, number)
  tab.click("Record {amount} as paid")
}

pub fn pay_all(tab: BrowserTab, amount: Str) {
  tab.click("Payments")
  tab.click("Record all {amount} as paid")
}

// Fills in a credit note's form for its invoice's first line, and doesn't save it.
pub fn type_credit(
  tab: BrowserTab,
  number: Str,
  amount: Str,
  quantity: Str = "",
  unit: Str = "box",
) {
  tab.type("Credit note number", number)
  tab.type("Printed total", amount)
  tab.type("Quantity 1", quantity)
  tab.type("Unit 1", unit)
  tab.type("Amount 1", amount)
}

pub fn credit(
  tab: BrowserTab,
  invoice: Str,
  number: Str,
  amount: Str,
  quantity: Str = "",
  unit: Str = "box",
  is_return: Bool = false,
) {
  open_invoice(tab, invoice)
  tab.click("Enter a credit note")
  type_credit(tab, number, amount, quantity: quantity, unit: unit)
  if is_return { tab.click("Went back 1") }
  tab.click("Save credit note")
}

// The whole text of the question that's open, which is empty if there's none.
pub fn question(tab: BrowserTab) -> Text { tab.texts(css("[role=alertdialog]")).join("") }

pub fn answer(tab: BrowserTab, is_yes: Bool) {
  tab.click(if is_yes { "Save it" } else { "Don’t save" })
}

pub const changed_elsewhere = "This has been changed in another tab. Cancel, and open it again."

// Expects that a form's button is refused with this message, and saves nothing.
pub fn expect_refused(tab: BrowserTab, button: Str, message: Str) {
  before = tab.stored(:unsent, "journal")
  tab.click(button)
  expect tab.texts(css("dialog [role=alert]")) == [message]
  expect tab.stored(:unsent, "journal") == before
}

// The totals with their names, since some only show when there's any.
pub fn figures(tab: BrowserTab, within: Str = ".card") -> Text {
  tab.texts(css("{within} .totals dl > div")).join(", ")
}

pub fn figures_of(tab: BrowserTab, invoice: Str) -> Text {
  open_invoice(tab, invoice)
  figures(tab)
}

// What's invoiced, paid (if anything is), payable and held, over all the books.
pub fn grand_totals(tab: BrowserTab) -> List<Text> {
  tab.click("Invoices")
  totals(tab)
}

pub fn restore_from(tab: BrowserTab, text: Str) {
  tab.add_file("backup.json", "application/json", text.bytes)
  tab.click("Books")
  tab.type(css("input[type=file]"), "backup.json")
}

pub fn backup_of(tab: BrowserTab) -> Text {
  tab.click("Books")
  tab.click("Download a backup")
  tab.click("Close")
  tab.downloads()[0].text()
}

// Opens another browser, and restores a backup of this one's books there.
pub fn restored_elsewhere(tab: BrowserTab, browser: Str) -> BrowserTab {
  other = open_tab("/", browser: browser)
  restore_from(other, backup_of(tab))
  other
}
