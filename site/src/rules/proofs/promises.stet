part of promises

// An order's charges pair off with the invoice lines that are matched against it. So a sum over
// those lines is the same as a sum over the charges, which is what an Account has claims about.
proof fn lines_sum_as_charges(
  books: Books,
  order: Str,
  of_line: fn(LineVerdict) -> Int,
  of_charge: fn(Charge) -> Int,
) {
  require books.ledger.accounts.has(order) and count_alike(books, order, of_line, of_charge)

  spec charges = books.ledger.accounts[order].charges
  claim total_on(books, order, of_line) == charges.sum(of_charge)

  first_invoices_sum(books, books.standings.size, order, of_line, of_charge)
  prove every charge in charges { books.standings.has(charge.source.invoice) }
}

spec fn count_alike(
  books: Books,
  order: Str,
  of_line: fn(LineVerdict) -> Int,
  of_charge: fn(Charge) -> Int,
) -> Bool {
  every _, standing in books.standings {
    every verdict in standing.verdict.lines {
      verdict.line.order != order
        or of_line(verdict) == if verdict.charge is some(charge) { of_charge(charge) } else { 0 }
    }
  }
}

proof fn first_invoices_sum(
  books: Books,
  count: Int,
  order: Str,
  of_line: fn(LineVerdict) -> Int,
  of_charge: fn(Charge) -> Int,
) {
  require 0 <= count <= books.standings.size
  require books.ledger.accounts.has(order) and count_alike(books, order, of_line, of_charge)

  spec charges = books.ledger.accounts[order].charges
  spec done = books.standings.entry_list()[..count]
  claim done.sum(entry => total_in(entry.value.verdict.lines, order, of_line))
    == charges.sum(it => if done.any(entry => entry.key == it.source.invoice) {
      of_charge(it)
    } else {
      0
    })

  if count > 0 {
    first_invoices_sum(books, count - 1, order, of_line, of_charge)
    spec last = done[count - 1]
    first_lines_sum(books, last.key, last.value.verdict.lines.size, order, of_line, of_charge)
    prove every charge in charges {
      charge.source.invoice != last.key or charge.source.position < last.value.verdict.lines.size
    }
  }
}

proof fn first_lines_sum(
  books: Books,
  id: Int,
  count: Int,
  order: Str,
  of_line: fn(LineVerdict) -> Int,
  of_charge: fn(Charge) -> Int,
) {
  require books.standings.has(id) and 0 <= count <= books.standings[id].verdict.lines.size
  require books.ledger.accounts.has(order) and count_alike(books, order, of_line, of_charge)

  spec charges = books.ledger.accounts[order].charges
  spec lines = books.standings[id].verdict.lines
  claim total_in(lines[..count], order, of_line)
    == charges.sum(it => if it.source.invoice == id and it.source.position < count {
      of_charge(it)
    } else {
      0
    })

  if count > 0 {
    first_lines_sum(books, id, count - 1, order, of_line, of_charge)
    one_line_sum(books, id, count - 1, order, of_charge)
  }
}

proof fn one_line_sum(
  books: Books,
  id: Int,
  position: Int,
  order: Str,
  of_charge: fn(Charge) -> Int,
) {
  require books.standings.has(id) and 0 <= position < books.standings[id].verdict.lines.size
  require books.ledger.accounts.has(order)

  spec charges = books.ledger.accounts[order].charges
  spec verdict = books.standings[id].verdict.lines[position]
  claim charges.sum(it => if it.source.invoice == id and it.source.position == position {
    of_charge(it)
  } else {
    0
  })
    == if verdict.line.order == order and verdict.charge is some(charge) {
      of_charge(charge)
    } else {
      0
    }

  if verdict.line.order == order and verdict.charge is some(charge) {
    spec turn = charges.find(charge) else 0
    sum_differs_at(
      charges,
      turn,
      it => if it.source.invoice == id and it.source.position == position {
        of_charge(it)
      } else {
        0
      },
      _ => 0,
    )
  } else {
    prove every charge in charges {
      charge.source.invoice != id or charge.source.position != position
    }
  }
}
