// A delivery note as it's being typed.
import time { Date }
import ./documents { Delivery, Item, Order, Pieces, Receipt, Unit, name_key }
import ./money { read_count }
import ./refusal { Slip }

// `received` is in `unit`. `rejected` is always in pieces, since often only part of a box is bad.
pub data Tally { key item: Text, received: Text = "", unit: Unit, rejected: Text = "" }

pub data DeliveryForm { note: Text, date: Date?, tallies: List<Tally> }

pub fn blank_tallies(order: Order) -> List<Tally> {
  order.items.map(item => Tally { item: item.code, unit: item.unit })
}

pub fn DeliveryForm.of(delivery: Delivery, order: Order) -> DeliveryForm {
  var tallies = blank_tallies(order)
  for edit tally in tallies {
    receipts = delivery.receipts.filter(receipt => receipt.item == tally.item)
    if receipts.is_empty() { continue }
    rejected = receipts.sum(receipt => receipt.rejected)
    tally.unit = :piece
    tally.received = "{receipts.sum(receipt => receipt.received)}"
    tally.rejected = if rejected == 0 { "" } else { "{rejected}" }
  }

  DeliveryForm { note: delivery.note, date: delivery.date, tallies }
}

// The items that were left blank didn't come.
pub fn DeliveryForm.receipts(self, order: Order) -> List<Receipt> {
  var receipts = List<Receipt>()
  for tally in @tallies {
    place = order.place_of(tally.item)
      else fail Slip { message: "{tally.item} is no longer on the order." }
    receipt = read_tally(tally, order.items[place])
    if receipt.received > 0 { receipts.push(receipt) }
  }

  receipts
}

pub fn DeliveryForm.delivery(self, order: Order) -> Delivery {
  if name_key(@note).is_empty() { fail Slip { message: "Enter the delivery note’s number." } }
  date = @date else fail Slip { message: "Enter the date of the delivery." }
  receipts = @receipts(order)
  if receipts.is_empty() {
    fail Slip { message: "Enter how much of at least one item came." }
  }

  Delivery { note: @note.trim(), order: order.number, date, receipts }
}

fn read_tally(tally: Tally, item: Item) -> Receipt {
  received = read_pieces(tally.received, item.pieces_in(tally.unit))
    else fail Slip { message: "{item.code} needs a whole number received." }
  rejected = read_pieces(tally.rejected, 1)
    else fail Slip { message: "{item.code} needs a whole number rejected." }
  if rejected > received {
    fail Slip { message: "{item.code} has more pieces rejected than received." }
  }

  Receipt { item: item.code, received, rejected }
}

fn read_pieces(typed: Str, size: Int) -> Pieces? {
  if typed.is_blank() { return 0 }
  Pieces.of(try (try read_count(typed)).checked_mul(size))
}
