// Books that earlier builds saved, from golden/. Saved books are played through today's rules, so a
// rule that's made stricter can leave an invoice overpaid, and then they won't open at all.
import test_tabs { css, open_tab }
import ./helpers {
  deliver, grand_totals, grid_cell, key_in, last_toast, open_books, open_correction, post_glue,
  restore_from, restored_elsewhere, rows, totals,
}

with test_tabs

// These are paid to the last cent of their tolerance, and have a release, an invoice that was moved
// to the back, and two regular bills, 001 and 010.
const backup: Str = embed "golden/backup.json"

test "books that were saved before still open, with the same figures" {
  tab = open_books(backup)
  tab.click("Invoices")
  expect rows(tab, "main") == [
    "007 | Acme | 2026-03-02 | $40.00 | – | $30.00 | $10.00 | Rejected",
    "010 | Acme | 2026-04-04 | $63.00 | $62.00 | – | $1.00 | Tolerance used up",
    "010 | Acme | 2026-04-03 | $21.00 | $21.00 | – | – | Paid",
    "001 | Acme | 2026-03-03 | $21.00 | $21.00 | – | – | Paid",
  ]
}

// Acme has used the number 010 twice, for $21 and then for $63, and sends the second one again.
test "a duplicate names the invoice that it copies, and not just the first that it's like" {
  tab = open_tab("/")
  tab.store(:unsent, "journal", backup)
  tab.click("Clear")
  key_in(tab, "acme|010||63|1|g|3||21|")
  tab.click("Post invoice")
  tab.visit("/invoices/8")
  expect tab.has_text(css(".alert"), "010 (2026-04-03, $21.00) has the same number")
  expect tab.has_text(css(".alert"), "010 (2026-04-04, $63.00) has the same number")
}

// These are the sample books from before there were credit notes, with two more invoices posted.
const before_credits: Str = embed "golden/before_credits.json"

test "books from before credit notes open with the same figures and holds" {
  tab = open_books(before_credits)
  tab.click("Invoices")
  expect totals(tab) == ["$10,812.00", "$1,825.00", "$5,674.00", "$3,313.00"]
  expect rows(tab, "main") == [
    "KF-7790 | Keystone Fasteners | 2027-02-28 | $597.80 | – | $592.60 | $5.20 | Tolerance used up",
    "HP-20934 | Harbor Packaging | 2027-02-28 | $3,061.80 | – | $2,589.00 | $472.80 | Rejected Not delivered",
    "418-R | Brightwell Safety | 2027-02-27 | $2,242.50 | – | – | $2,242.50 | Probable duplicate",
    "00418 | Brightwell Safety | 2027-02-19 | $2,242.50 | – | $1,650.00 | $592.50 | Rejected Not delivered Price too high",
    "KF-7745 | Keystone Fasteners | 2027-02-18 | $842.40 | – | $842.40 | – | Ready to pay",
    "HP-20871 | Harbor Packaging | 2027-02-07 | $1,398.00 | $1,398.00 | – | – | Paid",
    "KF-7702 | Keystone Fasteners | 2027-02-01 | $427.00 | $427.00 | – | – | Paid",
  ]
}

// A-1 has been credited for 29 pieces since it was paid, and they've gone to A-2.
const before_ticks: Str = embed "golden/before_ticks.json"

test "credit notes from before there were ticks leave their pieces good" {
  tab = open_books(before_ticks)
  tab.click("Invoices")
  expect rows(tab, "main") == [
    "A-2 | Acme | 2027-03-01 | $44.00 | $2.00 | – | $24.16 | $17.84 | – | Rejected Not delivered Price too high",
    "A-1 | Acme | 2027-03-01 | $50.00 | $24.17 | $50.00 | – | – | $24.17 | Owed back",
  ]
  tab.visit("/orders/PO-7")
  expect rows(tab, ".items") == ["GLUE box of 12, $10.00 a box | 120 | 72 | 12 | 79 | "]
}

// $40 was paid on A-100, which was then corrected to B-555.
const renumbered: Str = embed "golden/renumbered.json"

test "books in which a paid invoice was renumbered still open, and it can be corrected" {
  tab = open_books(renumbered)
  expect grand_totals(tab) == ["$40.00", "$40.00", "$0.00", "$0.00"]
  open_correction(tab, "B-555")
  tab.click(grid_cell(1, 3))
  key_in(tab, "5|")
  tab.type("Printed total", "50")
  tab.click("Post correction")
  expect tab.is_visible("Invoice B-555") and totals(tab) == ["$50.00", "$40.00", "$10.00", "$0.00"]
}

// 2026-007 for $40 and 2026-7 for $30 were both paid before numbers were compared by their parts.
const same_parts: Str = embed "golden/same_parts.json"

test "older invoices keep their figures, in a new backup too, and a new one is compared with them" {
  var tab = open_books(same_parts)
  expect grand_totals(tab) == ["$70.00", "$70.00", "$0.00", "$0.00"]
  if each(false, true) {
    open_correction(tab, "2026-7")
    tab.type("Invoice date", "2026-03-09")
    tab.click("Post correction")
    expect tab.is_visible("Acme, 2026-03-09")
    deliver(tab, "DN-2", 1)
  }

  tab = restored_elsewhere(tab, "laptop")
  expect grand_totals(tab) == ["$70.00", "$70.00", "$0.00", "$0.00"]
  post_glue(tab, "2026-07", 2)
  expect last_toast(tab) == "Posted 2026-07: $0.00 payable, $20.00 held."

  tab = restored_elsewhere(tab, "phone")
  expect grand_totals(tab) == ["$90.00", "$70.00", "$0.00", "$20.00"]
  tab.click("2026-07")
  expect tab.texts(css(".twin")).map(it => it.cut_text(" (").0)
    == ["This supplier’s invoice 2026-007", "This supplier’s invoice 2026-7"]
}

// A-2 was released, went ahead of A-3 when A-1's date was corrected, and was then paid.
const before_listed: Str = embed "golden/before_listed.json"

test "a release from before they had lists keeps its figures and holds" {
  tab = open_tab("/")
  restore_from(tab, before_listed)
  expect rows(tab, "main") == [
    "A-3 | Acme | 2027-01-05 | $30.00 | – | $10.00 | $20.00 | Not delivered",
    "A-2 | Acme | 2027-01-05 | $20.00 | $20.00 | – | – | Paid",
    "A-1 | Acme | 2026-12-05 | $20.00 | – | $20.00 | – | Ready to pay",
  ]
}

const note_twice: Str = embed "golden/note_twice.json"

test "books that already have two notes with the same digits still open, and can be paid" {
  tab = open_books(note_twice)
  expect grand_totals(tab) == ["$100.00", "$100.00", "$0.00"]
  tab.click("A-1")
  tab.click("Record $100.00 as paid")
  expect grand_totals(tab) == ["$100.00", "$100.00", "$0.00", "$0.00"]
}
