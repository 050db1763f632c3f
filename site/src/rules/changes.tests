import ./documents { Invoice, Line }
import ./helpers {
  acme_invoice, boxes, due_and_held, glove_delivery, glove_line, glove_order, march, part_delivered,
  part_paid,
}

test "paying again only pays what has cleared since" {
  var journal = part_paid()
  apply(edit journal, :pay([2, 2], march(4)))
  apply(edit journal, :enter(:delivery(glove_delivery("DN-2", 5, 50))))
  apply(edit journal, :pay([2], march(6)))
  expect journal.payments.map(payment => payment.amount) == [100, 40]
  expect due_and_held(journal) == (0, 0)
}

test "taking back a run leaves the runs before it and after it" {
  var journal = part_paid()
  for day in [5, 6] {
    apply(edit journal, :enter(:delivery(glove_delivery("DN-{day}", day, day))))
    apply(edit journal, :pay([2], march(day)))
  }

  apply(edit journal, :cancel_run(journal.payments[1].run))
  expect journal.payments.map(payment => payment.amount) == [100, 12]
  expect due_and_held(journal) == (10, 18)
}

test "books in which a new run would share an old one's number are refused" {
  journal = part_paid()
  expect Books.of(Journal { ..journal, next_id: journal.payments[0].run }) fails Refusal.damaged
}

test "nothing can take away the pieces that were paid for" {
  var journal = part_paid()
  rejected_late = Event.delivery(glove_delivery("DN-1", 2, 50, rejected: 1))
  expect apply(edit journal, :correct(1, rejected_late)) fails Refusal.overpaid("A-1", 100, 98)
  expect apply(edit journal, :remove(1)) fails Refusal.overpaid("A-1", 100, 0)
  expect apply(edit journal, :correct(2, boxes("A-1", 3, 4))) fails Refusal.overpaid("A-1", 100, 80)
  expect apply(edit journal, :remove(2)) fails Refusal.paid_invoice_changed("A-1")
  expect apply(edit journal, :remove_order("PO-1")) fails Refusal.delivered_without_order(
    "DN-1",
    "PO-1",
  )
  expect journal == part_paid()
}

test "removing an unpaid invoice frees its pieces for the next" {
  var journal = part_delivered()
  apply(edit journal, :enter(boxes("A-2", 3, 3)))
  apply(edit journal, :remove(2))
  expect due_and_held(journal) == (60, 0)
}

test "a correction goes behind an invoice that has been paid" {
  var journal = part_delivered()
  apply(edit journal, :correct(2, boxes("A-1", 3, 2)))
  apply(edit journal, :enter(boxes("A-2", 3, 3)))
  apply(edit journal, :pay([3], march(4)))
  apply(edit journal, :correct(2, boxes("A-1", 3, 4)))
  expect due_and_held(journal) == (40, 40)
}

test "an invoice that came before its order is matched once that's entered" {
  var journal = Journal.empty()
  apply(edit journal, :enter(boxes("A-1", 3, 7)))
  apply(edit journal, :add_order(glove_order()))
  apply(edit journal, :enter(:delivery(glove_delivery("DN-1", 2, 50))))
  expect due_and_held(journal) == (100, 40)
}

test "a payment can't be moved to another supplier's invoice" {
  var journal = part_paid()
  apply(edit journal, :add_order(Order { ..glove_order(), number: "PO-2", supplier: "Apex" }))
  apply(edit journal, :enter(:delivery(Delivery {
    ..glove_delivery("DN-1", 2, 50),
    order: "PO-2",
  })))

  lines: List<Line> = [Line { ..glove_line(5, :box, 20), order: "PO-2" }]
  moved = Event.invoice(Invoice { ..acme_invoice("A-1", 3, lines), supplier: "Apex" })
  expect apply(edit journal, :correct(2, moved)) fails Refusal.paid_invoice_changed("A-1")
}
