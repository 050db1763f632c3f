// An invoice as it's being keyed. It holds text, so that a slip never stops the clerk typing.
import json { Json }
import time { Date }
import ./documents { Invoice, Line, Quantity, Unit, name_key }
import ./money { Money, amount_text, dollars, price_text, read_count, read_money, read_price }

// The cells that are keyed, from left to right.
pub table Field | label: Str   | wanted: Str {
  order         | "Order"      | "an order number"
  item          | "Item"       | "an item"
  quantity      | "Quantity"   | "a whole number, from 1 to 1,000,000"
  unit          | "Unit"       | "box or piece"
  price         | "Unit price" | "a price, such as 31.25"
}

pub data KeyedLine is Json {
  order: Text = "",
  item: Text = "",
  quantity: Text = "",
  unit: Text = "",
  price: Text = "",
}

// `total` is the one printed on the paper. `corrects` is the id of the invoice that this replaces.
pub data Draft is Json {
  supplier: Text = "",
  number: Text = "",
  date: Date? = none,
  total: Text = "",
  lines: List<KeyedLine> = [],
  corrects: Int? = none,
}

pub fn KeyedLine.of(line: Line) -> KeyedLine {
  KeyedLine {
    order: line.order,
    item: line.item,
    quantity: line.quantity.with_commas(),
    unit: line.unit.name,
    price: price_text(line.price),
  }
}

pub fn KeyedLine.is_blank(self) -> Bool { self == KeyedLine {} }

pub fn KeyedLine.text(self, field: Field) -> Str {
  match field {
    :order => @order
    :item => @item
    :quantity => @quantity
    :unit => @unit
    :price => @price
  }
}

pub fn KeyedLine.can_read(self, field: Field) -> Bool {
  match field {
    :order | :item => not @text(field).is_blank()
    :quantity => read_quantity(@quantity) is not none
    :unit => Unit.from_name(@unit) is not none
    :price => read_price(@price) is not none
  }
}

// The first cell that keeps this from being a line. A blank row is just left out.
pub fn KeyedLine.gap(self) -> Field? {
  if @is_blank() { none } else { Field.all.first_where(field => not @can_read(field)) }
}

pub fn KeyedLine.line(self) -> Line? {
  claim if @gap() is none { (result is none) == @is_blank() }

  if @gap() is not none { return none }
  Line {
    order: @order,
    item: @item,
    quantity: try read_quantity(@quantity),
    unit: try Unit.from_name(@unit),
    price: try read_price(@price),
  }
}

pub fn read_quantity(typed: Str) -> Quantity? { Quantity.of(try read_count(typed)) }

pub fn Draft.of(invoice: Invoice, corrects: Int?) -> Draft {
  Draft {
    supplier: invoice.supplier,
    number: invoice.number,
    date: invoice.date,
    total: amount_text(invoice.total()),
    lines: invoice.lines.map(KeyedLine.of),
    corrects,
  }
}

pub fn Draft.is_blank(self) -> Bool { self == Draft { date: @date } }

// The invoice so far, which has only the lines that are complete.
pub fn Draft.invoice(self, today: Date) -> Invoice {
  lines = @complete_lines()
  Invoice { supplier: @supplier.trim(), number: @number.trim(), date: @date else today, lines }
}

fn Draft.complete_lines(self) -> List<Line> {
  claim result.size == @lines.count(keyed => keyed.line() is not none)

  @lines.filter_map(keyed => keyed.line())
}

fn Draft.lines_total(self) -> Money { @complete_lines().sum(line => line.amount()) }

pub type Problem =
  | no_supplier
  | no_number
  | no_date
  | no_total
  | no_lines
  | unfinished(row: Size, field: Field)
  | unbalanced(lines: Money, total: Money)

// The first thing that keeps the draft from being posted.
pub fn Draft.problem(self) -> Problem? {
  spec billed = @complete_lines().sum(line => line.amount().units)
  claim if result is none { read_money(@total)?.units == billed and @date is not none }
  claim if result is none {
    every keyed in @lines { keyed.gap() is none }
  }

  if name_key(@supplier).is_empty() { return :no_supplier }
  if name_key(@number).is_empty() { return :no_number }
  if @date is none { return :no_date }
  total = read_money(@total) else return :no_total
  for row, keyed in @lines {
    if keyed.gap() is some(field) { return :unfinished(row, field) }
  }

  if @lines.all(keyed => keyed.is_blank()) { return :no_lines }
  if @lines_total() != total { return :unbalanced(@lines_total(), total) }
  none
}

// The harm that must never happen: posting more than the supplier asked for, or losing a line.
pub proof fn posts_what_is_printed(draft: Draft, today: Date) {
  require draft.problem() is none

  spec invoice = draft.invoice(today)
  claim read_money(draft.total)?.units == invoice.cents()
  claim invoice.date == draft.date
  claim invoice.lines.size == draft.lines.count(keyed => not keyed.is_blank())
}

pub fn Problem.message(self) -> Text {
  match self {
    :no_supplier => "Enter the supplier."
    :no_number => "Enter the invoice’s number."
    :no_date => "Enter the invoice’s date. It has to be a real day, with its year in full."
    :no_total => "Enter the total that’s printed on the invoice, such as 1,250.00."
    :no_lines => "Key at least one line."
    :unfinished(row, field) => "Line {row + 1} needs {field.wanted}."
    :unbalanced(lines, total) => {
      side = if lines < total { "less" } else { "more" }
      "The lines come to {dollars((lines - total).abs())} {side} than the printed total."
    }
  }
}
