import ./helpers { acme_invoice, glove_line, march }

fn finished() -> Draft {
  Draft.of(acme_invoice("A-1", 3, [glove_line(60, :box, 20.125)]), none)
}

test "a draft that's made from an invoice gives that invoice back" {
  expect finished().total == "1,207.50" and finished().problem() is none
  expect finished().invoice(march(9)) == acme_invoice("A-1", 3, [glove_line(60, :box, 20.125)])
}

test "a draft can't be posted while anything is missing" {
  expect Draft { ..finished(), supplier: " " }.problem() == :no_supplier
  expect Draft { ..finished(), number: "--" }.problem() == :no_number
  expect Draft { ..finished(), date: none }.problem() == :no_date
  expect Draft { ..finished(), total: "12,07" }.problem() == :no_total
  expect Draft { ..finished(), lines: [] }.problem() == :no_lines
  expect Draft { ..finished(), total: "1207.51" }.problem() == :unbalanced(1207.50, 1207.51)
}

test "a blank row is left out, but a half-keyed one isn't" {
  var draft = finished()
  draft.lines.insert(0, KeyedLine {})
  expect draft.problem() is none
  draft.lines[0] = KeyedLine { order: "PO-1", item: "G", quantity: each("", "0", "1.5", "1000001") }
  expect draft.problem() == :unfinished(0, :quantity)
}
