import ./helpers { acme_invoice, glove_line, march }
import ./money { Price }

fn finished() -> Draft {
  Draft.of(acme_invoice("A-1", 3, [glove_line(60, :box, 20.125)]), none)
}

test "a draft that's made from an invoice gives that invoice back" {
  expect finished().total == "1,207.50" and finished().problem() is none
  expect finished().invoice(march(9)) == acme_invoice("A-1", 3, [glove_line(60, :box, 20.125)])
}

test "a draft can't be posted while anything is missing" {
  expect Draft { ..finished(), supplier: " " }.problem() == :no_supplier
  expect Draft { ..finished(), number: "--" }.problem() == :no_number
  expect Draft { ..finished(), date: none }.problem() == :no_date
  expect Draft { ..finished(), total: "12,07" }.problem() == :no_total
  expect Draft { ..finished(), lines: [] }.problem() == :no_lines
  expect Draft { ..finished(), total: "1207.51" }.problem() == :unbalanced(1207.50, 1207.51)
}

test "lines that come to a cent more than the printed total can't be posted" {
  problem = Draft { ..finished(), total: "1207.49" }.problem()
  expect problem == :unbalanced(1207.50, 1207.49)
  expect problem?.message() == "The lines come to $0.01 more than the printed total."
}

data Figures { quantity: Quantity, unit: Unit, price: Price }

test "any invoice that's opened for correction posts again as it was" (
  first: Figures,
  rest: List<Figures>,
) {
  lines = ([first] + rest).map(it => glove_line(it.quantity, it.unit, it.price))
  invoice = acme_invoice("A-1", 3, lines)
  draft = Draft.of(invoice, 7)
  expect draft.problem() is none and draft.invoice(march(9)) == invoice and draft.corrects == 7
}

test "a blank row is left out, but a half-keyed one isn't" {
  var draft = finished()
  draft.lines.insert(0, KeyedLine {})
  expect draft.problem() is none
  draft.lines[0] = KeyedLine { order: "PO-1", item: "G", quantity: each("", "0", "1.5", "1000001") }
  expect draft.problem() == :unfinished(0, :quantity)
}
