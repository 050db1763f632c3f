import test_tabs { css, open_tab }
import ../helpers { backup_of, holds, last_toast, restore_from, restored_elsewhere, rows, totals }

with test_tabs

test "each sample invoice shows what its button says" {
  tab = open_tab("/")
  tab.click("A creeping price")
  expect tab.texts(css(".holds .badge")) == ["Tolerance used up"]
  tab.click("An invoice sent twice")
  expect tab.has_text(css(".alert"), "the same total and nearly the same number")
  tab.click("A short delivery")
  expect holds(tab).size == 2
}

test "every screen of empty books says what it's for" {
  tab = open_tab("/")
  tab.click("Start your own books")
  tab.reload()
  expect tab.is_visible("There are no orders yet. Enter one to match invoices against.")
  tab.click("Deliveries")
  expect tab.is_visible("Nothing has been delivered yet.")
  tab.click("Invoices")
  expect tab.is_visible("No invoices have been posted yet.")
  tab.click("Payments")
  expect tab.is_visible("No payment has been recorded.")
  tab.click("Key")
  expect tab.value("Supplier") == "" and tab.count(css(".sample-bar")) == 0
}

test "books that have been worked in are only replaced after a yes, and that can be undone" {
  tab = open_tab("/")
  tab.click("Post invoice")
  tab.click("Start your own books")
  tab.click("Cancel")
  expect tab.count(css(".sample-bar")) == 1
  tab.click("Start your own books")
  tab.click("Replace")
  tab.click("Undo")
  tab.click("Invoices")
  expect totals(tab)[0] == "$10,214.20"
}

test "starting your own books doesn't throw away the invoice that you've keyed" {
  tab = open_tab("/")
  tab.type("Invoice number", "MINE-1")
  tab.click("Start your own books")
  tab.visit("/")
  expect tab.value("Invoice number") == "MINE-1"
}

test "nothing but Clear replaces a keyed invoice without a yes" {
  set_time_limit(120s)
  tab = open_tab("/")
  tab.type("Invoice number", "MINE-1")
  route = each(
    "A short delivery",
    "A creeping price",
    "An invoice sent twice",
    "Start your own books",
    "Books|Start empty books",
    "Books|Load the sample books",
    "Invoices|00418|Correct",
    "a backup",
  )

  if route == "a backup" {
    restore_from(tab, backup_of(tab))
  } else {
    for target in route.split('|') { tab.click(target) }
  }

  is_agreed = each(false, true)
  tab.click(if is_agreed { "Replace" } else { "Cancel" })
  tab.visit("/")
  expect (tab.value("Invoice number") == "MINE-1") != is_agreed
}

test "a backup is restored in another browser" {
  tab = open_tab("/")
  tab.click("Post invoice")
  other = restored_elsewhere(tab, "laptop")
  expect totals(other) == ["$10,214.20", "$18.00", "$1,825.00", "$5,081.40", "$3,307.80", "$18.00"]
}

// The turn of a paper decides who gets the pieces, and a correction can change just that.
test "restoring a backup that only has its papers in other turns can be undone" {
  tab = open_tab("/invoices")
  before = backup_of(tab)
  var journal = json.decode<Journal>(before)
  journal.events =
    Map.of_pairs(journal.events.map((id, event) => (id, event)).sorted_by(it => it.0 == 9))
  restore_from(tab, json.encode(journal))
  expect rows(tab, "main")[0].ends_with("Probable duplicate")
    and rows(tab, "main")[0].starts_with("00418")
  tab.click("Undo")
  expect rows(tab, "main")[0].starts_with("418-R")
}

test "a backup that's damaged, or that pays too much, is refused" {
  tab = open_tab("/invoices")
  good = backup_of(tab)
  (right, wrong) = each(
    ("\{", ""),
    ("427.00", "427.01"),
    (`"amount":18.00`, `"amount":750.01`),
    (`"rejected":24`, `"rejected":301`),
    (`"next_id":14`, `"next_id":3`),
  )
  restore_from(tab, good.replace(right, wrong))
  expect last_toast(tab) == "That isn’t a backup that can be read. Nothing has changed."
}

test "saved books that can't be read are said to be so" {
  tab = open_tab("/invoices")
  tab.store(:unsent, "journal", "[1, 2")
  tab.reload()
  expect tab.has_text(css(".alert"), "can’t be read")
}

const rescue = "Download the books that couldn’t be read"

test "saved books that can't be read can still be got out" {
  tab = open_tab("/")
  tab.click("Books")
  expect not tab.is_visible(rescue)
  tab.store(:unsent, "journal", "[1, 2")
  tab.reload()
  tab.click("Books")
  tab.click(rescue)
  expect tab.downloads()[0].text() == "[1, 2"
}

// They're cut short, or overpaid by today's rules, and then the clerk goes on in what's shown.
test "whatever is done next, unreadable books come out just as they were saved" {
  set_time_limit(120s)
  tab = open_tab("/")
  good = backup_of(tab)
  bad = each(good[..100], good.replace("427.00", "427.01"))
  tab.store(:unsent, "journal", bad)
  tab.reload()
  for target in each("Key", "Post invoice|Undo", "Start your own books").split('|') {
    tab.click(target)
  }

  if each(false, true) { tab.reload() }
  tab.click("Books")
  tab.click(rescue)
  expect tab.downloads().last()?.text() == bad
}

test "work that can't be saved is said to be so, and can still be backed up" {
  tab = open_tab("/")
  tab.set_storage_full(true)
  tab.click("Post invoice")
  expect tab.has_text(css("main .alert"), "wouldn’t save")
  expect backup_of(tab).contains("HP-20934")
}
