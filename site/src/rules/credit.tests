import ./books { Books }
import ./changes { Change, apply }
import ./clerk { insist }
import ./documents { Order, Pieces, Portion, Quantity }
import ./duplicates { Suspicion }
import ./helpers {
  boxes, credit_note, due_and_held, glove_delivery, glove_order, march, part_delivered, part_paid,
  release_in_each_form, with_copy,
}
import ./journal { Event, Journal }
import ./refusal { Refusal }

fn with_boxes_of(size: Int) -> Change {
  var order = glove_order()
  order.items[0].box_size = size
  :amend_order(order)
}

test "a smaller box can't leave a line credited for more pieces than it billed" {
  var journal = part_delivered()
  portion = Portion { quantity: 35, unit: :piece }
  apply(edit journal, :enter(:credit(credit_note("CN-1", 2, 70, portion: portion))))
  expect apply(edit journal, with_boxes_of(4)) fails Refusal.too_many_credited("A-1", 1)
  apply(edit journal, with_boxes_of(5))
  expect due_and_held(journal) == (0, 70)
}

test "a line on no order is credited in its own unit, which its order then counts in pieces" {
  var journal = Journal.empty()
  apply(edit journal, :enter(boxes("A-1", 3, 7)))
  in_pieces = credit_note("CN-1", 1, 2, portion: Portion { quantity: 1, unit: :piece })
  expect apply(edit journal, :enter(:credit(in_pieces))) fails Refusal.credited_without_order(
    _, _, _,
  )
  too_many = credit_note("CN-1", 1, 40, portion: Portion { quantity: 8, unit: :box })
  expect apply(edit journal, :enter(:credit(too_many))) fails Refusal.too_many_credited("A-1", 1)
  in_boxes = credit_note("CN-1", 1, 40, portion: Portion { quantity: 2, unit: :box })
  apply(edit journal, :enter(:credit(in_boxes)))
  expect due_and_held(journal) == (0, 100)

  apply(edit journal, :add_order(glove_order()))
  expect Books.of(journal).ledger.accounts["PO-1"].billed(0) == 50
  apply(edit journal, :enter(:credit(CreditNote { ..in_pieces, number: "CN-2" })))
  expect apply(edit journal, :remove_order("PO-1")) fails Refusal.credited_without_order(
    "CN-2",
    "G",
    "PO-1",
  )
}

// Entry 4 credits 1 of the 7 boxes that entry 2 billed, and half the price of the rest.
fn owed_back() -> Journal {
  var journal = part_paid()
  apply(edit journal, :enter(:credit(credit_note("CN-1", 2, 80, portion: Portion {
    quantity: 1,
    unit: :box,
  }))))

  expect Books.of(journal).owed_back() == 50
  journal
}

test "nothing but its own credit notes can add to what's owed back on an invoice" {
  var journal = owed_back()
  rejected_late = Event.delivery(glove_delivery("DN-1", 2, 50, rejected: 1))
  expect apply(edit journal, :correct(1, rejected_late)) fails Refusal.overpaid("A-1", 100, 49)
  expect apply(edit journal, :remove(1)) fails Refusal.overpaid("A-1", 100, 0)
  expect apply(edit journal, with_boxes_of(20)) fails Refusal.overpaid("A-1", 100, 25)
  expect journal == owed_back()

  apply(edit journal, :correct(4, :credit(credit_note("CN-1", 2, 105))))
  expect Books.of(journal).owed_back() == 75
}

test "a later delivery lowers what's owed back" {
  var journal = owed_back()
  apply(edit journal, :enter(:delivery(glove_delivery("DN-2", 5, 10))))
  expect Books.of(journal).owed_back() == 40 and due_and_held(journal) == (0, 0)
}

test "a correction goes behind a paid invoice that has a credit note, too" {
  var journal = part_delivered()
  apply(edit journal, :correct(2, boxes("A-1", 3, 2)))
  apply(edit journal, :enter(boxes("A-2", 3, 3)))
  apply(edit journal, :pay([3], march(4)))
  apply(edit journal, :enter(:credit(credit_note("CN-1", 3, 6))))
  apply(edit journal, :correct(2, boxes("A-1", 3, 4)))
  expect Books.of(journal).owed_back() == 6 and due_and_held(journal) == (40, 40)
}

test "books with a credit note that no form could have made are refused" {
  var journal = owed_back()
  note = credit_note("CN-1", 2, 1)
  beyond = CreditLine { position: 1, amount: 1 }
  lines = each(List<CreditLine>(), note.lines + note.lines, note.lines + [beyond])
  journal.events[4] = :credit(CreditNote { ..note, lines })
  expect Books.of(journal) fails Refusal.damaged
}

// It's for boxes of the invoice's first line, at their full price.
fn box_credit(invoice: Int, quantity: Quantity, is_return: Bool = true) -> Event {
  portion = Portion { quantity, unit: :box, went_back: is_return }
  :credit(credit_note("CN-1", invoice, Money.units(quantity * 2000), portion: portion))
}

fn payables(journal: Journal) -> List<Money> {
  Books.of(journal).standings.map((_, it) => it.verdict.payable())
}

test "no change leaves more pieces gone back than came and weren't rejected" {
  var journal = part_delivered()
  expect apply(edit journal, :enter(box_credit(2, 6))) fails Refusal.too_many_returned(
    "G",
    "PO-1",
    60,
    50,
  )
  apply(edit journal, :enter(box_credit(2, 5)))
  rejected_too = Event.delivery(glove_delivery("DN-1", 2, 50, rejected: 1))
  expect apply(edit journal, :correct(1, rejected_too)) fails Refusal.too_many_returned(
    _,
    _,
    50,
    49,
  )
  expect apply(edit journal, :remove(1)) fails Refusal.too_many_returned(_, _, 50, 0)
  expect apply(edit journal, with_boxes_of(11)) fails Refusal.too_many_returned(_, _, 55, 50)
  expect due_and_held(journal) == (0, 40)
}

test "a delivery that's entered after a credit note can stand in for the one before it" {
  var journal = part_delivered()
  apply(edit journal, :enter(box_credit(2, 2)))
  apply(edit journal, :enter(:delivery(glove_delivery("DN-2", 2, 50))))
  apply(edit journal, :remove(1))
  expect due_and_held(journal) == (60, 40)
}

test "a ticked line has to be on its supplier's order, and stay there" {
  var journal = Journal.empty()
  apply(edit journal, :enter(boxes("A-1", 3, 7)))
  off_order = Refusal.returned_without_order("CN-1", "G", "PO-1")
  expect apply(edit journal, :enter(box_credit(1, 2))) fails off_order
  apply(edit journal, :add_order(glove_order()))
  apply(edit journal, :enter(:delivery(glove_delivery("DN-1", 2, 50))))
  apply(edit journal, :enter(box_credit(1, 2)))
  expect apply(edit journal, :amend_order(Order {
    ..glove_order(),
    supplier: "Apex",
  })) fails off_order
}

test "a new credit note can't send back another invoice's pieces, though a correction can" {
  var journal = part_delivered()
  apply(edit journal, :enter(boxes("A-2", 20, 3)))
  expect apply(edit journal, :enter(box_credit(3, 2))) fails Refusal.lowers_other("A-1")
  apply(edit journal, :enter(box_credit(3, 2, is_return: false)))
  apply(edit journal, :correct(4, box_credit(3, 2)))
  expect payables(journal) == [60, 0]
}

test "no tick takes the pieces that another invoice was paid for" {
  var journal = part_paid()
  apply(edit journal, :enter(boxes("A-2", 20, 3)))
  expect apply(edit journal, :enter(box_credit(4, 2))) fails Refusal.overpaid("A-1", 100, 60)
  apply(edit journal, :enter(box_credit(4, 2, is_return: false)))
  expect apply(edit journal, :correct(5, box_credit(4, 2))) fails Refusal.overpaid("A-1", 100, 60)
}

test "corrected papers keep their turns ahead of a credit note that sent pieces back" {
  var journal = part_delivered()
  apply(edit journal, :correct(2, boxes("A-1", 3, 2)))
  apply(edit journal, :enter(boxes("A-2", 20, 3)))
  apply(edit journal, :enter(box_credit(3, 2)))
  expect payables(journal) == [40, 20]
  apply(edit journal, :correct(2, boxes("A-1", 3, 5)))
  expect payables(journal) == [60, 0]
  insist(edit journal, :correct(1, :delivery(glove_delivery("DN-1", 2, 50, rejected: 10))))
  expect payables(journal) == [40, 0] and journal.events.keys() == [1, 2, 3, 4]
}

test "a probable duplicate's pieces go back once, whether or not it's released" {
  var journal = with_copy()
  apply(edit journal, :enter(box_credit(3, 2)))
  expect Books.of(journal).ledger.accounts["PO-1"].stocks[0].returned() == 20
  release_in_each_form(edit journal, 3, Suspicion { twin: 2, likeness: :similar_number })
  expect Books.of(journal).ledger.accounts["PO-1"].stocks[0].returned() == 20
  expect payables(journal) == [60, 20]
}

test "a corrected tick is asked about just when it's for more pieces, in whichever unit" {
  var journal = part_delivered()
  apply(edit journal, :enter(box_credit(2, 2)))
  apply(edit journal, :enter(:delivery(glove_delivery("DN-2", 5, 10, rejected: 1))))
  pieces: Pieces = each(19, 20, 21)
  portion = Portion { quantity: pieces, unit: :piece, went_back: true }
  change = Change.correct(3, :credit(credit_note("CN-1", 2, 40, portion: portion)))
  apply(edit journal, change) catch refusal {
    expect pieces == 21 and refusal.message() == "1 piece of G is already rejected on PO-1."
    return
  }

  expect pieces <= 20
}
