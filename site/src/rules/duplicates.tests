import ./books { Books }
import ./changes { apply }
import ./documents { Line }
import ./helpers {
  acme_invoice, boxes, credit_note, glove_line, march, release_in_each_form, with_copy,
}
import ./journal { Event, Journal }
import ./money { Price }
import ./refusal { Refusal }

fn print(number: Str, day: Int, total: Price, supplier: Str = "Acme Ltd.") -> Fingerprint {
  line = Line { order: "PO-1", item: "B", quantity: 1, unit: :piece, price: total }
  date = Date.of(2026, 3, day) else panic("that's a day in March")
  Fingerprint(Invoice { supplier, number, date, lines: [line] }, true)
}

fn likeness_to_first(other: Fingerprint) -> Likeness? { other.likeness(print("INV-04107", 1, 100)) }

test "the same number is caught however it's keyed, and whatever its total" {
  number = each("INV-04107", "inv 4107", "INV/004107", "1NV-O41O7", "INV-04l07")
  expect likeness_to_first(print(number, 30, 55, supplier: "ACME LTD")) == :same_number
}

test "a similar number is caught if the total is the same" {
  number = each("4107", "INV-04107 COPY", "INV-04170", "INV-01407")
  expect likeness_to_first(print(number, 30, 100)) == :similar_number
  expect likeness_to_first(print(number, 30, 100.01)) is none
}

test "the same total is caught for a week, in either direction" {
  expect likeness_to_first(print("X-9", 8, 100)) == :close_date
  expect likeness_to_first(print("X-9", 9, 100)) is none
  expect print("X-9", 1, 100).likeness(print("Y-2", 8, 100)) == :close_date
  expect print("X-9", 1, 100).likeness(print("Y-2", 9, 100)) is none
}

test "next month's regular bill isn't a duplicate, and nor is another supplier's" {
  expect likeness_to_first(print("INV-04108", 30, 100)) is none
  expect likeness_to_first(print("INV-04107", 1, 100, supplier: "Apex")) is none
}

// One part of an invoice's number, and how it's keyed.
type Few = Int where 0 <= it <= 3
type Value = Int where 0 <= it <= 2026
data Keying { zeros: Few, look_alikes: Few, gap: Few }
data Part { is_lettered: Bool, value: Value, first: Keying, second: Keying }

fn Part.keyed(self, keying: Keying) -> Text {
  plain = "0".repeat(keying.zeros) + (if @is_lettered { "X10N" } else { "" }) + "{@value}"
  text = match keying.look_alikes {
    0 => plain
    1 => plain.replace("0", "O").replace("1", "I")
    2 => plain.replace("1", "L").lower_ascii()
    else => plain.replace("0", "o").replace("1", "i")
  }

  text + ["-", " / ", "\u{2013}", "\u{200b}·"][keying.gap]
}

// What the second is held for, if it's a month later and for another total.
fn likeness_of(first: Str, second: Str) -> Likeness? {
  var journal = Journal.empty()
  apply(edit journal, :enter(boxes(first, 1, 4)))
  apply(edit journal, :enter(boxes(second, 31, 3)))
  Books.of(journal).standings[2].verdict.suspicion?.likeness
}

test "any two ways to key the same parts are the same number" (last: Part, others: List<Part>) {
  parts = others + [last]
  first = parts.map(part => part.keyed(part.first)).join("")
  expect likeness_of(first, parts.map(part => part.keyed(part.second)).join("")) == :same_number
}

test "the next number in a series isn't the same, however it's keyed" (
  last: Part,
  others: List<Part>,
) {
  next = Part { ..last, value: last.value % 2026 + 1 }
  first = (others + [last]).map(part => part.keyed(part.first)).join("")
  second = (others + [next]).map(part => part.keyed(part.first)).join("")
  expect likeness_of(first, second) is none
}

test "a supplier's credit note can't come again on another invoice, but another supplier's can" (
  last: Part,
  others: List<Part>,
) {
  parts = others + [last]
  var journal = Journal.empty()
  for (supplier, number) in [("Acme", "A-1"), ("ACME.", "A-2"), ("Apex", "A-1")] {
    invoice = acme_invoice(number, 3, [glove_line(1, :box, 20)])
    apply(edit journal, :enter(:invoice(Invoice { ..invoice, supplier })))
  }

  first = parts.map(part => part.keyed(part.first)).join("")
  second = parts.map(part => part.keyed(part.second)).join("")
  apply(edit journal, :enter(:credit(credit_note(first, 1, 1))))
  expect apply(
    edit journal,
    :enter(:credit(credit_note(second, 2, 2))),
  ) fails Refusal.repeated_credit(_, _)
  apply(edit journal, :enter(:credit(credit_note(second, 3, 2))))
}

fn expect_refused(take journal: Journal, correction: Event) {
  expect apply(edit journal, :correct(2, correction)) fails Refusal.frees_duplicate(_)
  expect Books.of(journal).standings[3].verdict.reasons() == [:duplicate]
}

test "correcting a paid invoice's price doesn't make its copy payable" {
  var journal = with_copy()
  apply(edit journal, :pay([2], march(4)))
  expect_refused(journal, boxes("A-1", 3, 3))
}

test "an invoice that goes to the back doesn't change places with its copy" {
  var journal = with_copy()
  apply(edit journal, :correct(3, boxes("A-1", 3, 3)))
  apply(edit journal, :enter(boxes("A-2", 20, 7)))
  apply(edit journal, :pay([4], march(21)))
  expect_refused(journal, boxes("A-1", 3, 4))
}

test "the original can be corrected once its copy is removed or released" {
  var journal = with_copy()
  if each(false, true) {
    apply(edit journal, :remove(3))
  } else {
    release_in_each_form(edit journal, 3, Suspicion { twin: 2, likeness: :similar_number })
  }

  apply(edit journal, :correct(2, boxes("A-1", 3, 3)))
  expect Books.of(journal).standings[2].verdict.held() == 0
}
