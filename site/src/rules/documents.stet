// The papers that are matched: the order, the delivery note, the invoice and the credit note.
import json { Json }
import text_search
import time { Date }
import ./money { Money, Percent, Price }

pub type Quantity = Int where 1 <= it <= 1_000_000
pub type BoxSize = Int where 1 <= it <= 10_000

// The most pieces are in the largest quantity of the largest boxes.
pub type Pieces = Int where 0 <= it <= 10_000_000_000

pub type Unit = piece | box

// One line of an order. Its quantity and its price are both in `unit`.
pub data Item is Json {
  code: Text,
  name: Text,
  box_size: BoxSize,
  quantity: Quantity,
  unit: Unit,
  price: Price,
}

// `percent` is how far any one price may be above the order's. `cash` is the most that all the
// overcharges on the order may come to, whichever invoices they're on.
pub data Tolerance is Json { percent: Percent, cash: Money } where cash >= 0

pub data Order is Json { number: Text, supplier: Text, tolerance: Tolerance, items: List<Item> }

// What arrived of one item. The rejected pieces are among those received.
pub data Receipt is Json { item: Text, received: Pieces, rejected: Pieces = 0 }
  where rejected <= received

pub data Delivery is Json { note: Text, order: Text, date: Date, receipts: List<Receipt> }

// One line of an invoice. Its quantity and its price are both in `unit`.
pub data Line is Json { order: Text, item: Text, quantity: Quantity, unit: Unit, price: Price }

pub data Invoice is Json { supplier: Text, number: Text, date: Date, lines: List<Line> }

// No line bills more than the largest quantity at the highest price.
pub type CreditAmount = Money where 0 < it <= 1_000_000_000_000

// `went_back` is the form's tick. It makes the line a return, whose pieces are no longer good. The
// code calls these pieces returned, and only this field has the page's words, since it's saved.
pub data Portion is Json { quantity: Pieces, unit: Unit, went_back: Bool = false }
  where quantity > 0

// What's taken off the invoice's line at `position`. With no portion, it only lowers the price.
pub data CreditLine is Json { position: Size, amount: CreditAmount, portion: Portion? = none }

// `invoice` is the id of the invoice that this credits.
pub data CreditNote is Json { invoice: Int, number: Text, date: Date, lines: List<CreditLine> }

pub fn Item.pieces_in(self, unit: Unit) -> BoxSize {
  match unit {
    :piece => 1
    :box => @box_size
  }
}

pub fn Item.pieces(self) -> Pieces { @quantity * @pieces_in(@unit) }

pub fn Item.amount(self) -> Money { extended(@quantity, @price) }

pub fn Order.amount(self) -> Money { @items.sum(item => item.amount()) }

pub fn Order.place_of(self, code: Str) -> Size? { @items.find_where(item => item.code == code) }

// The pieces of one order's item that this note says came and weren't rejected. They're good unless
// a credit note has returned them.
pub spec fn Delivery.accepted_pieces(self, order: Str, item: Str) -> Int {
  if @order == order { accepted_pieces_in(@receipts, item) } else { 0 }
}

pub spec fn accepted_pieces_in(receipts: [Receipt], item: Str) -> Int {
  receipts.sum(receipt => if receipt.item == item {
    receipt.received - receipt.rejected
  } else {
    0
  })
}

pub fn Line.amount(self) -> Money {
  claim -50 < result.units * 100 - @quantity * @price.units <= 50

  extended(@quantity, @price)
}

// Claims use this total, which can't overflow.
pub spec fn Invoice.cents(self) -> Int { @lines.sum(line => line.amount().units) }

pub fn Invoice.total(self) -> Money {
  claim result.units == @cents()

  @lines.sum(line => line.amount())
}

// Quantity times price, to the nearest cent, with half a cent going up.
fn extended(quantity: Quantity, price: Price) -> Money {
  claim -50 < result.units * 100 - quantity * price.units <= 50

  Money.units((quantity * price.units + 50) / 100)
}

pub fn CreditLine.pieces(self, box_size: BoxSize) -> Int {
  portion = @portion else return 0
  if portion.unit == :box { portion.quantity * box_size } else { portion.quantity }
}

pub fn CreditLine.is_return(self) -> Bool { @portion?.went_back else false }

pub fn CreditNote.has_return(self) -> Bool { @lines.any(line => line.is_return()) }

pub fn CreditNote.total(self) -> Money {
  claim result.units == @lines.sum(line => line.amount.units)

  Money.units(@lines.sum(line => line.amount.units))
}

pub fn is_same_name(a: Str, b: Str) -> Bool { a == b or name_key(a) == name_key(b) }

// What's left of a name or a number without its case, accents, spaces and punctuation.
pub fn name_key(name: Str) -> Text {
  var key = ""
  for c in text_search.fold(name).chars {
    if c is 'a'..='z' | '0'..='9' or c > '~' { key.push_char(c) }
  }

  key
}
