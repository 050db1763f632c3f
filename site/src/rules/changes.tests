import ./clerk { insist }
import ./documents { CreditLine, CreditNote, Delivery, Invoice, Line, Pieces, Portion, Quantity }
import ./duplicates { Likeness }
import ./helpers {
  acme_invoice, boxes, credit_note, due_and_held, glove_delivery, glove_line, glove_order, march,
  part_delivered, part_paid, release_in_each_form, with_copy,
}
import ./ledger { Suspicion }
import ./money { Money }
import ./runs { Debt, debts_of }

test "paying again only pays what has cleared since" {
  var journal = part_paid()
  apply(edit journal, :pay([2, 2], march(4)))
  apply(edit journal, :enter(:delivery(glove_delivery("DN-2", 5, 50))))
  apply(edit journal, :pay([2], march(6)))
  expect journal.payments.map(payment => payment.amount) == [100, 40]
  expect due_and_held(journal) == (0, 0)
}

test "taking back a run leaves the runs before it and after it" {
  var journal = part_paid()
  for day in [5, 6] {
    apply(edit journal, :enter(:delivery(glove_delivery("DN-{day}", day, day))))
    apply(edit journal, :pay([2], march(day)))
  }

  apply(edit journal, :cancel_run(journal.payments[1].run))
  expect journal.payments.map(payment => payment.amount) == [100, 12]
  expect due_and_held(journal) == (10, 18)
}

test "books in which a new run would share an old one's number are refused" {
  journal = part_paid()
  expect Books.of(Journal { ..journal, next_id: journal.payments[0].run }) fails Refusal.damaged
}

test "nothing can take away the pieces that were paid for" {
  var journal = part_paid()
  rejected_late = Event.delivery(glove_delivery("DN-1", 2, 50, rejected: 1))
  expect apply(edit journal, :correct(1, rejected_late)) fails Refusal.overpaid("A-1", 100, 98)
  expect apply(edit journal, :remove(1)) fails Refusal.overpaid("A-1", 100, 0)
  expect apply(edit journal, :correct(2, boxes("A-1", 3, 4))) fails Refusal.overpaid("A-1", 100, 80)
  expect apply(edit journal, :remove(2)) fails Refusal.paid_invoice_changed("A-1")
  expect apply(edit journal, :remove_order("PO-1")) fails Refusal.delivered_without_order(
    "DN-1",
    "PO-1",
  )
  expect journal == part_paid()
}

test "removing an unpaid invoice frees its pieces for the next" {
  var journal = part_delivered()
  apply(edit journal, :enter(boxes("A-2", 3, 3)))
  apply(edit journal, :remove(2))
  expect due_and_held(journal) == (60, 0)
}

test "a correction goes behind an invoice that has been paid" {
  var journal = part_delivered()
  apply(edit journal, :correct(2, boxes("A-1", 3, 2)))
  apply(edit journal, :enter(boxes("A-2", 3, 3)))
  apply(edit journal, :pay([3], march(4)))
  apply(edit journal, :correct(2, boxes("A-1", 3, 4)))
  expect due_and_held(journal) == (40, 40)
}

test "a released invoice is held again if it's corrected to its twin's number" {
  var journal = part_delivered()
  apply(edit journal, :enter(boxes("A-2", 4, 7)))
  release_in_each_form(edit journal, 3, Suspicion { twin: 2, likeness: :close_date })
  expect Books.of(journal).standings[3].verdict.suspicion is none
  apply(edit journal, :correct(3, boxes("A-1", 4, 7)))
  expect Books.of(journal).standings[3].verdict.suspicion is not none
}

test "a released invoice stays released when a correction sends it to the back" {
  var journal = part_delivered()
  apply(edit journal, :correct(2, boxes("A-1", 3, 1)))
  apply(edit journal, :enter(boxes("A-1", 4, 1)))
  release_in_each_form(edit journal, 3, Suspicion { twin: 2, likeness: :same_number })
  apply(edit journal, :enter(boxes("A-2", 20, 3)))
  apply(edit journal, :pay([2, 3, 5], march(21)))
  apply(edit journal, :correct(3, boxes("A-1", 4, 2)))
  expect Books.of(journal).standings[3].verdict.reasons() == [:undelivered]
  expect due_and_held(journal) == (0, 20)
}

test "an invoice that came before its order is matched once that's entered" {
  var journal = Journal.empty()
  apply(edit journal, :enter(boxes("A-1", 3, 7)))
  apply(edit journal, :add_order(glove_order()))
  apply(edit journal, :enter(:delivery(glove_delivery("DN-1", 2, 50))))
  expect due_and_held(journal) == (100, 40)
}

test "a payment can't be moved to another supplier's invoice" {
  var journal = part_paid()
  apply(edit journal, :add_order(Order { ..glove_order(), number: "PO-2", supplier: "Apex" }))
  apply(edit journal, :enter(:delivery(Delivery {
    ..glove_delivery("DN-1", 2, 50),
    order: "PO-2",
  })))

  lines: List<Line> = [Line { ..glove_line(5, :box, 20), order: "PO-2" }]
  moved = Event.invoice(Invoice { ..acme_invoice("A-1", 3, lines), supplier: "Apex" })
  expect apply(edit journal, :correct(2, moved)) fails Refusal.paid_invoice_changed("A-1")
}

fn expect_refused(take journal: Journal, correction: Event) {
  expect apply(edit journal, :correct(2, correction)) fails Refusal.frees_duplicate(_)
  expect Books.of(journal).standings[3].verdict.reasons() == [:duplicate]
}

test "correcting a paid invoice's price doesn't make its copy payable" {
  var journal = with_copy()
  apply(edit journal, :pay([2], march(4)))
  expect_refused(journal, boxes("A-1", 3, 3))
}

test "an invoice that goes to the back doesn't change places with its copy" {
  var journal = with_copy()
  apply(edit journal, :correct(3, boxes("A-1", 3, 3)))
  apply(edit journal, :enter(boxes("A-2", 20, 7)))
  apply(edit journal, :pay([4], march(21)))
  expect_refused(journal, boxes("A-1", 3, 4))
}

test "the original can be corrected once its copy is removed or released" {
  var journal = with_copy()
  if each(false, true) {
    apply(edit journal, :remove(3))
  } else {
    release_in_each_form(edit journal, 3, Suspicion { twin: 2, likeness: :similar_number })
  }

  apply(edit journal, :correct(2, boxes("A-1", 3, 3)))
  expect Books.of(journal).standings[2].verdict.held() == 0
}

// One part of an invoice's number, and how it's keyed.
type Few = Int where 0 <= it <= 3
type Value = Int where 0 <= it <= 2026
data Keying { zeros: Few, look_alikes: Few, gap: Few }
data Part { is_lettered: Bool, value: Value, first: Keying, second: Keying }

fn Part.keyed(self, keying: Keying) -> Text {
  plain = "0".repeat(keying.zeros) + (if @is_lettered { "X10N" } else { "" }) + "{@value}"
  text = match keying.look_alikes {
    0 => plain
    1 => plain.replace("0", "O").replace("1", "I")
    2 => plain.replace("1", "L").lower_ascii()
    else => plain.replace("0", "o").replace("1", "i")
  }

  text + ["-", " / ", "\u{2013}", "\u{200b}·"][keying.gap]
}

// What the second is held for, if it's a month later and for another total.
fn likeness_of(first: Str, second: Str) -> Likeness? {
  var journal = Journal.empty()
  apply(edit journal, :enter(boxes(first, 1, 4)))
  apply(edit journal, :enter(boxes(second, 31, 3)))
  Books.of(journal).standings[2].verdict.suspicion?.likeness
}

test "any two ways to key the same parts are the same number" (last: Part, others: List<Part>) {
  parts = others + [last]
  first = parts.map(part => part.keyed(part.first)).join("")
  expect likeness_of(first, parts.map(part => part.keyed(part.second)).join("")) == :same_number
}

test "the next number in a series isn't the same, however it's keyed" (
  last: Part,
  others: List<Part>,
) {
  next = Part { ..last, value: last.value % 2026 + 1 }
  first = (others + [last]).map(part => part.keyed(part.first)).join("")
  second = (others + [next]).map(part => part.keyed(part.first)).join("")
  expect likeness_of(first, second) is none
}

// Entry 1 delivers 50 gloves, and entry 2 is 2026-007, from before numbers had parts.
fn older_books() -> Journal {
  var journal = part_delivered()
  apply(edit journal, :correct(2, boxes("2026-007", 3, 2)))
  Journal { ..journal, parts_from: none }
}

test "an older invoice isn't held for its parts, even if a correction puts it behind a newer" {
  var journal = older_books()
  apply(edit journal, :enter(boxes("2026-7", 20, 3)))
  release_in_each_form(edit journal, 3, Suspicion { twin: 2, likeness: :same_number })
  apply(edit journal, :pay([2, 3], march(21)))
  apply(edit journal, :correct(2, boxes("2026-007", 3, 4)))
  expect journal.events.keys() == [1, 3, 4, 2]
  expect Books.of(journal).standings[2].verdict.reasons() == [:undelivered]
}

test "books in which a new invoice would be taken for an older one are refused" {
  expect Books.of(Journal { ..older_books(), parts_from: 4 }) fails Refusal.damaged
}

fn with_boxes_of(size: Int) -> Change {
  var order = glove_order()
  order.items[0].box_size = size
  :amend_order(order)
}

test "a smaller box can't leave a line credited for more pieces than it billed" {
  var journal = part_delivered()
  portion = Portion { quantity: 35, unit: :piece }
  apply(edit journal, :enter(:credit(credit_note("CN-1", 2, 70, portion: portion))))
  expect apply(edit journal, with_boxes_of(4)) fails Refusal.too_many_credited("A-1", 1)
  apply(edit journal, with_boxes_of(5))
  expect due_and_held(journal) == (0, 70)
}

test "a line on no order is credited in its own unit, which its order then counts in pieces" {
  var journal = Journal.empty()
  apply(edit journal, :enter(boxes("A-1", 3, 7)))
  in_pieces = credit_note("CN-1", 1, 2, portion: Portion { quantity: 1, unit: :piece })
  expect apply(edit journal, :enter(:credit(in_pieces))) fails Refusal.credited_without_order(
    _, _, _,
  )
  too_many = credit_note("CN-1", 1, 40, portion: Portion { quantity: 8, unit: :box })
  expect apply(edit journal, :enter(:credit(too_many))) fails Refusal.too_many_credited("A-1", 1)
  in_boxes = credit_note("CN-1", 1, 40, portion: Portion { quantity: 2, unit: :box })
  apply(edit journal, :enter(:credit(in_boxes)))
  expect due_and_held(journal) == (0, 100)

  apply(edit journal, :add_order(glove_order()))
  expect Books.of(journal).ledger.accounts["PO-1"].billed(0) == 50
  apply(edit journal, :enter(:credit(CreditNote { ..in_pieces, number: "CN-2" })))
  expect apply(edit journal, :remove_order("PO-1")) fails Refusal.credited_without_order(
    "CN-2",
    "G",
    "PO-1",
  )
}

test "a supplier's credit note can't come again on another invoice, but another supplier's can" (
  last: Part,
  others: List<Part>,
) {
  parts = others + [last]
  var journal = Journal.empty()
  for (supplier, number) in [("Acme", "A-1"), ("ACME.", "A-2"), ("Apex", "A-1")] {
    invoice = acme_invoice(number, 3, [glove_line(1, :box, 20)])
    apply(edit journal, :enter(:invoice(Invoice { ..invoice, supplier })))
  }

  first = parts.map(part => part.keyed(part.first)).join("")
  second = parts.map(part => part.keyed(part.second)).join("")
  apply(edit journal, :enter(:credit(credit_note(first, 1, 1))))
  expect apply(
    edit journal,
    :enter(:credit(credit_note(second, 2, 2))),
  ) fails Refusal.repeated_credit(_, _)
  apply(edit journal, :enter(:credit(credit_note(second, 3, 2))))
}

// Entry 4 credits 1 of the 7 boxes that entry 2 billed, and half the price of the rest.
fn owed_back() -> Journal {
  var journal = part_paid()
  apply(edit journal, :enter(:credit(credit_note("CN-1", 2, 80, portion: Portion {
    quantity: 1,
    unit: :box,
  }))))

  expect Books.of(journal).owed_back() == 50
  journal
}

test "nothing but its own credit notes can add to what's owed back on an invoice" {
  var journal = owed_back()
  rejected_late = Event.delivery(glove_delivery("DN-1", 2, 50, rejected: 1))
  expect apply(edit journal, :correct(1, rejected_late)) fails Refusal.overpaid("A-1", 100, 49)
  expect apply(edit journal, :remove(1)) fails Refusal.overpaid("A-1", 100, 0)
  expect apply(edit journal, with_boxes_of(20)) fails Refusal.overpaid("A-1", 100, 25)
  expect journal == owed_back()

  apply(edit journal, :correct(4, :credit(credit_note("CN-1", 2, 105))))
  expect Books.of(journal).owed_back() == 75
}

test "a later delivery lowers what's owed back" {
  var journal = owed_back()
  apply(edit journal, :enter(:delivery(glove_delivery("DN-2", 5, 10))))
  expect Books.of(journal).owed_back() == 40 and due_and_held(journal) == (0, 0)
}

test "a correction goes behind a paid invoice that has a credit note, too" {
  var journal = part_delivered()
  apply(edit journal, :correct(2, boxes("A-1", 3, 2)))
  apply(edit journal, :enter(boxes("A-2", 3, 3)))
  apply(edit journal, :pay([3], march(4)))
  apply(edit journal, :enter(:credit(credit_note("CN-1", 3, 6))))
  apply(edit journal, :correct(2, boxes("A-1", 3, 4)))
  expect Books.of(journal).owed_back() == 6 and due_and_held(journal) == (40, 40)
}

fn rows_of_last_run(journal: Journal) -> List<(Text, Money)> {
  journal.payments.filter(it => it.run == journal.next_id - 1).map(it => (it.number, it.amount))
}

test "a run deducts from the invoice that was first posted, however its supplier is spelled" {
  var journal = part_delivered()
  apply(edit journal, :correct(2, boxes("A-1", 3, 2)))
  apply(edit journal, :enter(boxes("A-2", 3, 3)))
  apply(edit journal, :pay([2, 3], march(4)))
  apply(edit journal, :correct(2, boxes("A-1", 3, 4)))
  expect journal.events.keys() == [1, 3, 2]
  apply(edit journal, :enter(:credit(credit_note("CN-1", 3, 15))))
  apply(edit journal, :enter(:credit(credit_note("CN-2", 2, 48, portion: Portion {
    quantity: 2,
    unit: :box,
  }))))

  apply(edit journal, :enter(:delivery(glove_delivery("DN-2", 5, 10))))
  shouted = Invoice { ..acme_invoice("A-3", 20, [glove_line(1, :box, 20)]), supplier: "ACME." }
  apply(edit journal, :enter(:invoice(shouted)))
  expect debts_of(Books.of(journal)) == [Debt { supplier: "Acme", amount: 23 }]
  apply(edit journal, :pay([8], march(21)))
  expect rows_of_last_run(journal) == [("A-3", 20), ("A-1", -8), ("A-2", -12)]
  expect debts_of(Books.of(journal)) == [Debt { supplier: "Acme", amount: 3 }]
}

test "a deduction can't be taken back once its credit note has gone and it has been paid again" {
  var journal = part_paid()
  apply(edit journal, :enter(:credit(credit_note("CN-1", 2, 60, portion: Portion {
    quantity: 3,
    unit: :box,
  }))))

  apply(edit journal, :enter(:delivery(glove_delivery("DN-2", 5, 30))))
  apply(edit journal, :enter(boxes("A-2", 20, 1)))
  apply(edit journal, :pay([6], march(21)))
  expect rows_of_last_run(journal) == [("A-2", 20), ("A-1", -20)]
  apply(edit journal, :remove(4))
  apply(edit journal, :pay([2], march(22)))
  expect rows_of_last_run(journal) == [("A-1", 60)]
  expect apply(edit journal, :cancel_run(7)) fails Refusal.overpaid("A-1", 160, 140)
}

test "books with a credit note that no form could have made are refused" {
  var journal = owed_back()
  note = credit_note("CN-1", 2, 1)
  beyond = CreditLine { position: 1, amount: 1 }
  lines = each(List<CreditLine>(), note.lines + note.lines, note.lines + [beyond])
  journal.events[4] = :credit(CreditNote { ..note, lines })
  expect Books.of(journal) fails Refusal.damaged
}

// It's for boxes of the invoice's first line, at their full price.
fn sent_back(invoice: Int, quantity: Quantity, went_back: Bool = true) -> Event {
  portion = Portion { quantity, unit: :box, went_back }
  :credit(credit_note("CN-1", invoice, Money.units(quantity * 2000), portion: portion))
}

fn payables(journal: Journal) -> List<Money> {
  Books.of(journal).standings.map((_, it) => it.verdict.payable())
}

test "no change leaves more pieces gone back than came and weren't rejected" {
  var journal = part_delivered()
  expect apply(edit journal, :enter(sent_back(2, 6))) fails Refusal.too_many_returned(
    "G",
    "PO-1",
    60,
    50,
  )
  apply(edit journal, :enter(sent_back(2, 5)))
  rejected_too = Event.delivery(glove_delivery("DN-1", 2, 50, rejected: 1))
  expect apply(edit journal, :correct(1, rejected_too)) fails Refusal.too_many_returned(
    _,
    _,
    50,
    49,
  )
  expect apply(edit journal, :remove(1)) fails Refusal.too_many_returned(_, _, 50, 0)
  expect apply(edit journal, with_boxes_of(11)) fails Refusal.too_many_returned(_, _, 55, 50)
  expect due_and_held(journal) == (0, 40)
}

test "a delivery that's entered after a credit note can stand in for the one before it" {
  var journal = part_delivered()
  apply(edit journal, :enter(sent_back(2, 2)))
  apply(edit journal, :enter(:delivery(glove_delivery("DN-2", 2, 50))))
  apply(edit journal, :remove(1))
  expect due_and_held(journal) == (60, 40)
}

test "a ticked line has to be on its supplier's order, and stay there" {
  var journal = Journal.empty()
  apply(edit journal, :enter(boxes("A-1", 3, 7)))
  off_order = Refusal.returned_without_order("CN-1", "G", "PO-1")
  expect apply(edit journal, :enter(sent_back(1, 2))) fails off_order
  apply(edit journal, :add_order(glove_order()))
  apply(edit journal, :enter(:delivery(glove_delivery("DN-1", 2, 50))))
  apply(edit journal, :enter(sent_back(1, 2)))
  expect apply(edit journal, :amend_order(Order {
    ..glove_order(),
    supplier: "Apex",
  })) fails off_order
}

test "a new credit note can't send back another invoice's pieces, though a correction can" {
  var journal = part_delivered()
  apply(edit journal, :enter(boxes("A-2", 20, 3)))
  expect apply(edit journal, :enter(sent_back(3, 2))) fails Refusal.lowers_other("A-1")
  apply(edit journal, :enter(sent_back(3, 2, went_back: false)))
  apply(edit journal, :correct(4, sent_back(3, 2)))
  expect payables(journal) == [60, 0]
}

test "no tick takes the pieces that another invoice was paid for" {
  var journal = part_paid()
  apply(edit journal, :enter(boxes("A-2", 20, 3)))
  expect apply(edit journal, :enter(sent_back(4, 2))) fails Refusal.overpaid("A-1", 100, 60)
  apply(edit journal, :enter(sent_back(4, 2, went_back: false)))
  expect apply(edit journal, :correct(5, sent_back(4, 2))) fails Refusal.overpaid("A-1", 100, 60)
}

test "corrected papers keep their turns ahead of a credit note that sent pieces back" {
  var journal = part_delivered()
  apply(edit journal, :correct(2, boxes("A-1", 3, 2)))
  apply(edit journal, :enter(boxes("A-2", 20, 3)))
  apply(edit journal, :enter(sent_back(3, 2)))
  expect payables(journal) == [40, 20]
  apply(edit journal, :correct(2, boxes("A-1", 3, 5)))
  expect payables(journal) == [60, 0]
  insist(edit journal, :correct(1, :delivery(glove_delivery("DN-1", 2, 50, rejected: 10))))
  expect payables(journal) == [40, 0] and journal.events.keys() == [1, 2, 3, 4]
}

test "a probable duplicate's pieces go back once, whether or not it's released" {
  var journal = with_copy()
  apply(edit journal, :enter(sent_back(3, 2)))
  expect Books.of(journal).ledger.accounts["PO-1"].stocks[0].rejected() == 20
  release_in_each_form(edit journal, 3, Suspicion { twin: 2, likeness: :similar_number })
  expect Books.of(journal).ledger.accounts["PO-1"].stocks[0].rejected() == 20
  expect payables(journal) == [60, 20]
}

test "a corrected tick is asked about just when it's for more pieces, in whichever unit" {
  var journal = part_delivered()
  apply(edit journal, :enter(sent_back(2, 2)))
  apply(edit journal, :enter(:delivery(glove_delivery("DN-2", 5, 10, rejected: 1))))
  pieces: Pieces = each(19, 20, 21)
  portion = Portion { quantity: pieces, unit: :piece, went_back: true }
  change = Change.correct(3, :credit(credit_note("CN-1", 2, 40, portion: portion)))
  apply(edit journal, change) catch refusal {
    expect pieces == 21 and refusal.message() == "1 piece of G is already rejected on PO-1."
    return
  }

  expect pieces <= 20
}
