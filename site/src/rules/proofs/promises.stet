part of promises

// No two lines are payable by the same charge, so a sum over an order's lines is no more than the
// same sum over its charges. This shows it for one invoice, and the next lemma for all of them.
proof fn lines_within_charges(
  lines: [LineVerdict],
  id: Int,
  order: Str,
  charges: [Charge],
  of_line: fn(LineVerdict) -> Int,
  of_charge: fn(Charge) -> Int,
) {
  require every charge in charges { of_charge(charge) >= 0 }
  require every position, verdict in lines {
    verdict.line.order != order or of_line(verdict) <= 0 or any charge in charges {
      charge.source.invoice == id
        and charge.source.position == position
        and of_line(verdict) <= of_charge(charge)
    }
  }

  claim total_in(lines, order, of_line)
    <= charges.sum(it => if it.source.invoice == id and it.source.position < lines.size {
      of_charge(it)
    } else {
      0
    })

  if lines.size > 0 {
    lines_within_charges(lines[..lines.size - 1], id, order, charges, of_line, of_charge)
  }
}

proof fn invoices_within_charges(
  books: Books,
  count: Int,
  order: Str,
  of_line: fn(LineVerdict) -> Int,
  of_charge: fn(Charge) -> Int,
) {
  require 0 <= count <= books.standings.size and books.ledger.accounts.has(order)

  spec charges = books.ledger.accounts[order].charges
  spec done = books.standings.entry_list()[..count]

  require every charge in charges { of_charge(charge) >= 0 }
  require every _, standing in books.standings {
    every verdict in standing.verdict.lines {
      verdict.line.order != order
        or of_line(verdict) <= if verdict.charge is some(charge) { of_charge(charge) } else { 0 }
    }
  }

  claim done.sum(entry => total_in(entry.value.verdict.lines, order, of_line))
    <= charges.sum(it => if done.any(entry => entry.key == it.source.invoice) {
      of_charge(it)
    } else {
      0
    })

  if count > 0 {
    invoices_within_charges(books, count - 1, order, of_line, of_charge)
    spec last = done[count - 1]
    lines_within_charges(last.value.verdict.lines, last.key, order, charges, of_line, of_charge)
  }
}
