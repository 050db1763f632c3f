import test_tabs { css, open_tab }

with test_tabs

test "every screen fits a phone" {
  tab = open_tab(
    each(
      "/",
      "/invoices",
      "/invoices/4",
      "/invoices/9",
      "/deliveries",
      "/orders",
      "/orders/PO-1041",
      "/payments",
    )
  )
  tab.resize(390, 800)
  expect tab.count(css(".card")) > 0 and not tab.overflows_horizontally(css("html"))
}

test "the whole grid and the order fit a small laptop" {
  tab = open_tab("/")
  tab.resize(1200, 700)
  expect not tab.overflows_horizontally(css(".lines"))
    and not tab.overflows_horizontally(css(".items"))
}

test "an address that leads nowhere offers a way back" {
  tab = open_tab(each("/nowhere", "/invoices/1", "/orders/PO-9"))
  tab.click("Key an invoice")
  expect tab.address() == "/"
}

test "no random session makes the page panic" {
  set_time_limit(120s)
  open_tab(each("/", "/invoices/4", "/invoices/9", "/orders/PO-1043", "/payments"))
    .run_random_steps(60)
}
