import ./changes { apply }
import ./documents { Invoice, Portion }
import ./helpers {
  acme_invoice, boxes, credit_note, glove_delivery, glove_line, march, part_delivered, part_paid,
}
import ./journal { Journal }
import ./refusal { Refusal }

type Few = Int where 1 <= it <= 3
data Paid { run: Few, cents: Few }

// A payment that was in two runs' files would be sent to the bank twice.
test "each payment is in its own run's file and no other, even on one day" (paid: List<Paid>) {
  payments = List.filled_by(paid.size, at => Payment {
    run: paid[at].run,
    date: march(1),
    invoice: at,
    supplier: "Acme",
    number: "A-{at}",
    amount: Money.units(paid[at].cents),
  })

  runs = runs_of(payments)
  expect runs.map(run => run.id).sorted() == [1, 2, 3].filter(id => paid.any(it => it.run == id))
  for run in runs {
    own = payments.filter(payment => payment.run == run.id)
    rows = own.map(it => "2026-03-01,Acme,{it.number},0.0{it.amount.units}")
    expect run.csv().lines()[1..].join("|") == rows.join("|")
    expect run.amount().units == own.sum(it => it.amount.units)
  }
}

test "a comma in a supplier's name doesn't move the amount to another column" {
  payment = Payment {
    run: 1,
    date: march(1),
    invoice: 1,
    supplier: "Acme, Inc.",
    number: "7",
    amount: 1250,
  }

  expect runs_of([payment])[0].csv().lines()[1] == `2026-03-01,"Acme, Inc.",7,1250.00`
}

fn rows_of_last_run(journal: Journal) -> List<(Text, Money)> {
  journal.payments.filter(it => it.run == journal.next_id - 1).map(it => (it.number, it.amount))
}

test "a run deducts from the invoice that was first posted, however its supplier is spelled" {
  var journal = part_delivered()
  apply(edit journal, :correct(2, boxes("A-1", 3, 2)))
  apply(edit journal, :enter(boxes("A-2", 3, 3)))
  apply(edit journal, :pay([2, 3], march(4)))
  apply(edit journal, :correct(2, boxes("A-1", 3, 4)))
  expect journal.events.keys() == [1, 3, 2]
  apply(edit journal, :enter(:credit(credit_note("CN-1", 3, 15))))
  apply(edit journal, :enter(:credit(credit_note("CN-2", 2, 48, portion: Portion {
    quantity: 2,
    unit: :box,
  }))))

  apply(edit journal, :enter(:delivery(glove_delivery("DN-2", 5, 10))))
  shouted = Invoice { ..acme_invoice("A-3", 20, [glove_line(1, :box, 20)]), supplier: "ACME." }
  apply(edit journal, :enter(:invoice(shouted)))
  expect debts_of(Books.of(journal)) == [Debt { supplier: "Acme", amount: 23 }]
  apply(edit journal, :pay([8], march(21)))
  expect rows_of_last_run(journal) == [("A-3", 20), ("A-1", -8), ("A-2", -12)]
  expect debts_of(Books.of(journal)) == [Debt { supplier: "Acme", amount: 3 }]
}

test "a deduction can't be taken back once its credit note has gone and it has been paid again" {
  var journal = part_paid()
  apply(edit journal, :enter(:credit(credit_note("CN-1", 2, 60, portion: Portion {
    quantity: 3,
    unit: :box,
  }))))

  apply(edit journal, :enter(:delivery(glove_delivery("DN-2", 5, 30))))
  apply(edit journal, :enter(boxes("A-2", 20, 1)))
  apply(edit journal, :pay([6], march(21)))
  expect rows_of_last_run(journal) == [("A-2", 20), ("A-1", -20)]
  apply(edit journal, :remove(4))
  apply(edit journal, :pay([2], march(22)))
  expect rows_of_last_run(journal) == [("A-1", 60)]
  expect apply(edit journal, :cancel_run(7)) fails Refusal.overpaid("A-1", 160, 140)
}
