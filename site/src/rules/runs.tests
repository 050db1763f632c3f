import ./helpers { march }

type Few = Int where 1 <= it <= 3
data Paid { run: Few, cents: Few }

// A payment that was in two runs' files would be sent to the bank twice.
test "each payment is in its own run's file and no other, even on one day" (paid: List<Paid>) {
  payments = List.filled_by(paid.size, at => Payment {
    run: paid[at].run,
    date: march(1),
    invoice: at,
    supplier: "Acme",
    number: "A-{at}",
    amount: Money.units(paid[at].cents),
  })

  runs = runs_of(payments)
  expect runs.map(run => run.id).sorted() == [1, 2, 3].filter(id => paid.any(it => it.run == id))
  for run in runs {
    own = payments.filter(payment => payment.run == run.id)
    rows = own.map(it => "2026-03-01,Acme,{it.number},0.0{it.amount.units}")
    expect run.csv().lines()[1..].join("|") == rows.join("|")
    expect run.amount().units == own.sum(it => it.amount.units)
  }
}

test "a comma in a supplier's name doesn't move the amount to another column" {
  payment = Payment {
    run: 1,
    date: march(1),
    invoice: 1,
    supplier: "Acme, Inc.",
    number: "7",
    amount: 1250,
  }

  expect runs_of([payment])[0].csv().lines()[1] == `2026-03-01,"Acme, Inc.",7,1250.00`
}
