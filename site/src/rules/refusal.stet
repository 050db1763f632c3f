// Why a form can't be read, or the books won't take a change.
import ./money { Money, dollars }
import ./question { Question }

// Something that's wrong with a form, in words for the clerk.
pub data Slip { message: Text }

pub type Refusal =
  | repeated_order(order: Text)
  | repeated_item(item: Text)
  | repeated_note(note: Text, order: Text)
  | unanswered(Question)
  | delivered_without_order(note: Text, order: Text)
  | delivered_without_item(note: Text, item: Text)
  | overpaid(invoice: Text, paid: Money, payable: Money)
  | paid_below_zero(invoice: Text, paid: Money)
  | paid_invoice_changed(invoice: Text)
  | paid_invoice_renumbered(invoice: Text)
  | frees_duplicate(invoice: Text)
  | repeated_credit(note: Text, supplier: Text)
  | too_much_credited(invoice: Text, line: Int, credited: Money, billed: Money)
  | too_many_credited(invoice: Text, line: Int)
  | credited_without_order(note: Text, item: Text, order: Text)
  | credited_invoice_changed(invoice: Text)
  | returned_without_order(note: Text, item: Text, order: Text)
  | too_many_returned(item: Text, order: Text, returned: Int, accepted: Int)
  | lowers_other(invoice: Text)
  | changed_elsewhere
  | missing
  | damaged

pub fn Refusal.message(self) -> Text {
  match self {
    :repeated_order(order) => "There’s already an order {order}."
    :repeated_item(item) => "{item} is on the order twice."
    :repeated_note(note, order) => "Delivery note {note} has already been entered for {order}."
    :unanswered(question) => question.facts()
    :delivered_without_order(note, order) => "Delivery note {note} needs the order {order}."
    :delivered_without_item(note, item) => "Delivery note {note} needs {item} to be on the order."
    :overpaid(invoice, paid, payable) => "{dollars(paid)} has been paid on {invoice}, and this would leave only {dollars(payable)} payable."
    :paid_below_zero(invoice, paid) => "This would leave {dollars(paid)} paid on {invoice}. The runs that deducted from it have to be taken back first."
    :paid_invoice_changed(invoice) =>
      "A payment has been made on {invoice}, so it has to stay, with the same supplier."
    :paid_invoice_renumbered(invoice) => "A payment has been made on {invoice}. To change its number, the payment has to be taken back first."
    :frees_duplicate(invoice) =>
      "{invoice} is held as a probable duplicate of this invoice. Remove or release it first."
    :repeated_credit(note, supplier) =>
      "{supplier} already has a credit note with the same number as {note}."
    :too_much_credited(invoice, line, credited, billed) => "Line {line} of {invoice} billed {dollars(billed)}, and this would leave it credited for {dollars(credited)}."
    :too_many_credited(invoice, line) => "This would leave line {line} of {invoice} credited for more than the quantity that it billed."
    :credited_without_order(note, item, order) => "Credit note {note} isn’t in the unit that {item} was billed in, so it needs that to be on its supplier’s order {order}."
    :credited_invoice_changed(invoice) =>
      "{invoice} has a credit note, so it can’t be corrected or removed."
    :returned_without_order(note, item, order) => "Credit note {note} says that {item} went back, so it needs that to be on its supplier’s order {order}."
    :too_many_returned(item, order, returned, accepted) => "Credit notes would have {returned.with_commas()} of {order}’s pieces of {item} going back, and only {accepted.with_commas()} delivered and not rejected."
    :lowers_other(invoice) => "The pieces that went back are payable on {invoice}, and a new credit note can’t take them from another invoice. Enter it without the tick, and then correct the delivery."
    :changed_elsewhere => "This has been changed in another tab. Cancel, and open it again."
    :missing => "That’s no longer in the books."
    :damaged => "These books are damaged."
  }
}

// A form saves its whole paper, so one that's out of date would put old figures back.
pub fn refuse_if_changed<T: Equal>(opened: T?, now: T?) {
  if opened != now { fail Refusal.changed_elsewhere }
}
