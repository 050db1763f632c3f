// The README's rules, worked slowly and a piece at a time. This must call none of the code that it
// checks, or one slip would change both. It only takes the journal's plain data.
import time { Date }
import ./changes { Change }
import ./documents { CreditNote, Delivery, Invoice, Item, Line, Order, Unit }
import ./duplicates { Likeness, Suspicion }
import ./journal { Event, Journal, Payment }
import ./money { Money }
import ./question { Counted }
import ./releases { Release }
import ./verdict { Reason }

// `notes` has a delivery note for each piece that's payable. Amounts are in cents.
pub data LineOutcome {
  notes: List<Text> = [],
  credited: Int = 0,
  payable: Int = 0,
  holds: List<(Reason, Int)> = [],
}

pub data Outcome { id: Int, suspicion: Suspicion?, paid: Int, lines: List<LineOutcome> }

fn Outcome.payable(self) -> Int { @lines.sum(line => line.payable) }

pub fn Outcome.due(self) -> Int { max(0, @payable() - @paid) }

pub fn Outcome.excess(self) -> Int { max(0, @paid - @payable()) }

// `holder` is the place in the queue of the line that has it.
data Piece { item: Text, date: Date, note: Text, is_rejected: Bool, holder: Int? = none }

fn Piece.is_taken(self) -> Bool { @holder is not none }

fn Piece.is_free(self) -> Bool { not @is_rejected and not @is_taken() }

// What's left of a line after its credit notes. On no order, `count` is in the line's own unit.
data Left { count: Int, cents: Int }

data Claimant {
  id: Int,
  position: Int,
  line: Line,
  item: Item,
  left: Left,
  notes: List<Text> = [],
  payable: Int = 0,
}

// `going_back` has an item's code for each piece that went back, until a delivered one is found for
// it.
data Folder {
  order: Order,
  notes: List<Text> = [],
  pieces: List<Piece> = [],
  queue: List<Claimant> = [],
  going_back: List<Text> = [],
}

data Entry {
  id: Int,
  invoice: Invoice,
  suspicion: Suspicion?,
  has_joined: Bool = false,
  left: List<Left>,
  credit_numbers: List<Text> = [],
}

fn plain(name: Str) -> List<u8> {
  name.lower_ascii().bytes.filter(c => c is 'a'..='z' | '0'..='9')
}

fn size_of(unit: Unit, item: Item) -> Int {
  if unit == :box { item.box_size } else { 1 }
}

fn cents(line: Line) -> Int { (line.quantity * line.price.units + 50) / 100 }

fn Claimant.wanted(self) -> Int { @left.count }

fn Claimant.asked(self, pieces: Int) -> Int {
  if pieces == 0 { 0 } else { @left.cents * pieces / @wanted() }
}

// Its pieces at the order's price, with a margin in hundredths of a percent.
fn Claimant.worth(self, margin: Int) -> Int {
  @notes.size * @item.price.units * (10_000 + margin) / (size_of(@item.unit, @item) * 1_000_000)
}

fn Claimant.most(self, order: Order) -> Int {
  margin = order.tolerance.percent.units
  is_tolerated = if @left.cents < cents(@line) {
    @left.cents * size_of(@item.unit, @item) * 1_000_000
      <= @item.price.units * @left.count * (10_000 + margin)
  } else {
    @line.price.units * size_of(@item.unit, @item) * 10_000
      <= @item.price.units * size_of(@line.unit, @item) * (10_000 + margin)
  }

  min(@asked(@notes.size), @worth(if is_tolerated { margin } else { 0 }))
}

fn Folder.settle(edit self) {
  @pieces.sort_by(piece => piece.date)
  for edit piece in @pieces {
    if not piece.is_free() { continue }
    _ = @going_back.remove(@going_back.find(piece.item) else continue)
    piece.is_rejected = true
  }

  for turn, edit claimant in @queue {
    item = copy claimant.item
    var room = item.quantity * size_of(item.unit, item)
      - @pieces.count(piece => piece.item == item.code and piece.is_taken())
    for edit piece in @pieces {
      if room == 0 or claimant.notes.size == claimant.wanted() { break }
      if piece.item != item.code or piece.is_rejected or piece.is_taken() { continue }
      piece.holder = turn
      claimant.notes.push(piece.note)
      room -= 1
    }

    undisputed = min(claimant.asked(claimant.notes.size), claimant.worth(0))
    claimant.payable = max(claimant.payable, undisputed)
  }

  var allowance = @order.tolerance.cash.units - @queue.sum(it => max(0, it.payable - it.worth(0)))
  for edit claimant in @queue {
    extra = min(allowance, claimant.most(@order) - claimant.payable)
    claimant.payable += extra
    allowance -= extra
  }
}

// Returns false if the note can't be taken.
fn Folder.deliver(edit self, delivery: Delivery) -> Bool {
  Delivery { note, date, receipts, .. } = delivery
  if @notes.any(earlier => plain(earlier) == plain(note)) { return false }
  @notes.push(note)
  for receipt in receipts {
    if not @order.items.any(item => item.code == receipt.item) { return false }
    for at in 0..receipt.received {
      @pieces.push(Piece { item: receipt.item, date, note, is_rejected: at < receipt.rejected })
    }

    @settle()
  }

  true
}

// A line puts back its newest pieces and any tolerance that it no longer needs.
fn Folder.cut_down(edit self, turn: Int, left: Left, most_pieces: Int) {
  edit claimant = @queue[turn]
  tolerance = max(0, claimant.payable - claimant.worth(0))
  claimant.left = left
  while claimant.notes.size > most_pieces {
    at = @pieces.find_last_where(piece => piece.holder == turn) else panic("it has a piece")
    @pieces[at].holder = none
    _ = claimant.notes.remove(claimant.notes.find(@pieces[at].note) else panic("it has its note"))
  }

  claimant.payable = min(claimant.most(@order), claimant.worth(0) + tolerance)
}

// The invoice's lines shrink to what's left of them. Then the last lines in the queue give up any
// pieces that are still needed to go back.
fn Folder.shrink(edit self, entry: Entry) {
  for turn in 0..@queue.size {
    if @queue[turn].id != entry.id { continue }
    left = entry.left[@queue[turn].position]
    @cut_down(turn, left, left.count)
  }

  for turn in reverse 0..@queue.size {
    Claimant { item, left, notes, .. } = copy @queue[turn]
    needed = @going_back.count(code => code == item.code)
      - @pieces.count(piece => piece.item == item.code and piece.is_free())
    if needed > 0 { @cut_down(turn, left, max(0, notes.size - needed)) }
  }

  @settle()
}

fn ordered_item(folders: [Folder], supplier: Str, line: Line) -> Item? {
  order = (try folders.first_where(folder => folder.order.number == line.order)).order
  if plain(order.supplier) != plain(supplier) { return none }
  order.items.first_where(item => item.code == line.item)
}

fn uncredited(folders: [Folder], invoice: Invoice) -> List<Left> {
  invoice.lines.map(line => {
    size = ordered_item(folders, invoice.supplier, line).map(item => size_of(line.unit, item))
    Left { count: line.quantity * (size else 1), cents: cents(line) }
  })
}

// Returns false if the credit note can't be taken.
fn credit(edit folders: List<Folder>, edit entries: List<Entry>, note: CreditNote) -> Bool {
  at = entries.find_where(entry => entry.id == note.invoice) else return false
  invoice = copy entries[at].invoice
  for other in entries {
    if plain(other.invoice.supplier) != plain(invoice.supplier) { continue }
    if other.credit_numbers.any(it => plain(it) == plain(note.number)) { return false }
    if other.credit_numbers.any(it => parts_in(it) == parts_in(note.number)) { return false }
  }

  entries[at].credit_numbers.push(note.number)
  for credited in note.lines {
    line = invoice.lines[credited.position]
    edit left = entries[at].left[credited.position]
    left.cents -= credited.amount.units
    if credited.portion is some(portion) {
      item = ordered_item(folders, invoice.supplier, line)
      if item is none and (portion.unit != line.unit or portion.went_back) { return false }
      count = portion.quantity * (item.map(it => size_of(portion.unit, it)) else 1)
      left.count -= count
      for edit folder in folders {
        if portion.went_back and folder.order.number == line.order {
          folder.going_back += List.filled(count, line.item)
        }
      }
    }

    if left.cents < 0 or left.count < 0 { return false }
  }

  for edit folder in folders { folder.shrink(entries[at]) }
  true
}

fn join_queues(edit folders: List<Folder>, entry: Entry) {
  Entry { id, invoice, .. } = entry
  for position, line in invoice.lines {
    for edit folder in folders {
      if folder.order.number != line.order { continue }
      if plain(folder.order.supplier) != plain(invoice.supplier) { continue }
      item = folder.order.items.first_where(item => item.code == line.item) else continue
      folder.queue.push(Claimant { id, position, line, item, left: entry.left[position] })
      folder.settle()
    }
  }
}

// Leading zeros don't count, so 03 isn't 30 with its digits swapped.
fn digits_in(number: Str) -> List<u8> {
  digits = number.bytes.filter(c => c.is_digit())
  digits[digits.find_where(c => c != '0') else digits.size..]
}

fn parts_in(number: Str) -> List<Text> {
  read = number.upper_ascii().replace("O", "0").replace("I", "1").replace("L", "1")
  var parts = read.replace("-", " ").words().list().map(part => "{part}")
  for edit part in parts {
    while part.starts_with("0") { part = "{part[1..]}" }
  }

  parts
}

// The zeros and look-alike letters that count for older invoices too are left to duplicates.tests.
fn likeness(a: Invoice, is_new: Bool, b: Invoice) -> Likeness? {
  if plain(a.supplier) != plain(b.supplier) { return none }
  if plain(a.number) == plain(b.number) { return :same_number }
  if is_new and parts_in(a.number) == parts_in(b.number) { return :same_number }
  if a.lines.sum(cents) != b.lines.sum(cents) { return none }

  digits = digits_in(a.number)
  for at in 0..digits.size {
    var swapped = copy digits
    swapped.swap(max(0, at - 1), at)
    if swapped == digits_in(b.number) { return :similar_number }
  }

  if time.days_between(a.date, b.date).abs() <= 7 { :close_date } else { none }
}

fn suspicion_of(invoice: Invoice, is_new: Bool, earlier: [Entry]) -> Suspicion? {
  for sign in [Likeness.same_number, :similar_number, :close_date] {
    for entry in earlier {
      if likeness(invoice, is_new, entry.invoice) == sign {
        return Suspicion { twin: entry.id, likeness: sign }
      }
    }
  }

  none
}

fn releases_in(journal: Journal) -> List<Release> {
  journal.events.filter_map((_, event) => if event is :release(it) { some(it) } else { none })
}

// The id of the invoice's last release, unless none of them has a list.
fn turn_given(journal: Journal, invoice: Int) -> Int? {
  if not releases_in(journal).any(it => it.invoice == invoice and it.listed.size > 0) {
    return none
  }

  journal.events.keys()
    .last_where(id => journal.events[id] is :release(it) and it.invoice == invoice)
}

// Whether the clerk was shown these two as being at least this alike, and said that they differ.
fn answers(release: Release, invoice: Int, held: Suspicion) -> Bool {
  shown = if release.invoice == invoice {
    (release.listed + [release.dismissed]).filter(it => it.twin == held.twin)
  } else {
    release.listed.filter(it => {
      release.invoice == held.twin and it.twin == invoice and not release.copies.has(invoice)
    })
  }

  shown.any(it => Int(it.likeness) <= Int(held.likeness))
}

// What each of a line's waiting pieces is held for, when the lines before it have had their turn.
fn Folder.waits(self, turn: Int) -> List<Reason> {
  item = @queue[turn].item
  came = @pieces.filter(piece => piece.item == item.code)
  var row = List.filled(came.count(piece => not piece.is_taken()), Reason.rejected)
  row += List.filled(item.quantity * size_of(item.unit, item), Reason.undelivered)
  row.truncate(item.quantity * size_of(item.unit, item) - came.count(piece => piece.is_taken()))

  ahead = @queue[..turn].filter(it => it.item == item).sum(it => it.wanted() - it.notes.size)
  List.filled_by(@queue[turn].wanted() - @queue[turn].notes.size, at => {
    row.get(ahead + at) else :beyond_order
  })
}

fn Folder.outcome(self, turn: Int) -> LineOutcome {
  claimant = @queue[turn]
  var holds = List<(Reason, Int)>(), pieces = claimant.notes.size
  for reason in [Reason.rejected, :undelivered, :beyond_order] {
    count = @waits(turn).count(wait => wait == reason)
    holds.push((reason, claimant.asked(pieces + count) - claimant.asked(pieces)))
    pieces += count
  }

  holds.push((:over_percent, claimant.asked(claimant.notes.size) - claimant.most(@order)))
  if claimant.wanted() == 0 { holds.push((:over_percent, claimant.left.cents)) }
  holds.push((:over_cash, claimant.most(@order) - claimant.payable))
  holds.retain(((_, amount)) => amount != 0)
  LineOutcome {
    notes: claimant.notes.sorted(),
    credited: cents(claimant.line) - claimant.left.cents,
    payable: claimant.payable,
    holds,
  }
}

fn line_outcome(folders: [Folder], entry: Entry, position: Int) -> LineOutcome {
  (line, left) = (entry.invoice.lines[position], entry.left[position])
  if entry.suspicion is not none { return held(line, left, :duplicate) }
  folder =
    folders.first_where(it => it.order.number == line.order) else return held(line, left, :no_order)
  if plain(folder.order.supplier) != plain(entry.invoice.supplier) {
    return held(line, left, :other_supplier)
  }

  turn = folder.queue.find_where(it => it.id == entry.id and it.position == position)
  folder.outcome(turn else return held(line, left, :no_item))
}

fn held(line: Line, left: Left, reason: Reason) -> LineOutcome {
  credited = cents(line) - left.cents
  if left.cents == 0 { return LineOutcome { credited } }
  LineOutcome { credited, holds: [(reason, left.cents)] }
}

// Where each invoice stands, or none if the journal contradicts itself.
pub fn outcomes(journal: Journal) -> List<Outcome>? {
  if Set.of(journal.orders.map(order => order.number)).size < journal.orders.size { return none }
  var folders = journal.orders.map(order => Folder { order }), entries = List<Entry>()
  for id, event in journal.events {
    match event {
      :delivery(delivery) => {
        at = try folders.find_where(folder => folder.order.number == delivery.order)
        if not folders[at].deliver(delivery) { return none }
      }
      :invoice(invoice) => {
        is_new = journal.parts_from is some(first) and id >= first
        suspicion = suspicion_of(invoice, is_new, entries)
        has_joined = suspicion is none and turn_given(journal, id) is none
        entry = Entry { id, invoice, suspicion, has_joined, left: uncredited(folders, invoice) }
        entries.push(entry)
        if has_joined { join_queues(edit folders, entry) }
      }
      :credit(note) => if not credit(edit folders, edit entries, note) { return none }
      :release(release) => for edit entry in entries {
        if entry.id != release.invoice or entry.has_joined { continue }
        turn = turn_given(journal, entry.id)
        if turn is not none and turn != id { continue }
        releases = if turn is none { [release] } else { releases_in(journal) }
        if entry.suspicion is some(held) and not releases.any(it => answers(it, entry.id, held)) {
          continue
        }

        entry.suspicion = none
        entry.has_joined = true
        join_queues(edit folders, entry)
      }
    }
  }

  if folders.any(folder => not folder.going_back.is_empty()) { return none }
  for payment in journal.payments {
    entry = try entries.first_where(entry => entry.id == payment.invoice)
    if entry.invoice.supplier != payment.supplier { return none }
  }

  found = entries.map(entry => Outcome {
    id: entry.id,
    suspicion: entry.suspicion,
    paid: journal.payments.sum(it => if it.invoice == entry.id { it.amount.units } else { 0 }),
    lines: List.filled_by(entry.invoice.lines.size, at => line_outcome(folders, entry, at)),
  })

  if found.any(it => it.paid < 0) { return none }
  if found.any(it => it.excess() > 0 and not has_credit_note(journal, it.id)) {
    none
  } else {
    found
  }
}

// Whether the journal stands, with no more owed back than before except where the change may do
// that.
fn can_follow(before: Journal, change: Change, journal: Journal) -> Bool {
  found = outcomes(journal) else return false
  if change is :cancel_run(_) { return true }
  paper = match change {
    :enter(event) | :correct(_, event) => some(event)
    :remove(id) => before.events.get(id)
    else => none
  }

  earlier = outcomes(before) else return false
  found.all(now => {
    now.excess() <= earlier.sum(was => if was.id == now.id { was.excess() } else { 0 })
      or (paper is some(:credit(note)) and note.invoice == now.id)
  })
}

// The notes that the clerk has to be shown before a change is made.
pub fn asked_about(journal: Journal, change: Change) -> List<Delivery> {
  (id, delivery) = match change {
    :enter(:delivery(it)) => (journal.next_id, it)
    :correct(corrected, :delivery(it)) => (corrected, it)
    else => return []
  }

  if journal.events.get(id) is some(:delivery(was)) and was.note == delivery.note { return [] }
  serial = serial_of(delivery.note) else return []
  journal.events.filter_map((other, event) => {
    :delivery(it) = event else return none
    if other != id and it.order == delivery.order and serial_of(it.note) == serial {
      it
    } else {
      none
    }
  })
}

fn serial_of(note: Str) -> Int? { note.bytes.filter(c => c.is_digit()).utf8_lossy().to_int() }

// The pieces that the clerk has to be told count already, before a change that stands is made.
pub fn counted_already(journal: Journal, change: Change) -> List<Counted> {
  (was, now): (Event?, Event) = match change {
    :enter(:credit(note)) => (none, Event.credit(note))
    :correct(id, event) => (journal.events.get(id), event)
    else => return []
  }

  var found = List<Counted>()
  for (position, tick) in ticks_on(journal, now) {
    before = was.map(it => ticks_on(journal, it)) else []
    if before.any(it => it.0 == position and it.1.pieces >= tick.pieces) { continue }
    pieces = journal.events.values().sum(it => rejects_on(it, tick.order, tick.item))
    rejects = Counted { order: tick.order, item: tick.item, pieces }
    if pieces > 0 and not found.has(rejects) { found.push(rejects) }
  }

  ticks = journal.events.values().flat_map(it => ticks_on(journal, it)).map(it => it.1)
  for order in journal.orders {
    for item in order.items {
      before = was.map(it => rejects_on(it, order.number, item.code)) else 0
      pieces =
        ticks.filter(it => it.order == order.number and it.item == item.code).sum(it => it.pieces)
      if pieces > 0 and rejects_on(now, order.number, item.code) > before {
        found.push(Counted { order: order.number, item: item.code, pieces, is_returned: true })
      }
    }
  }

  found
}

fn rejects_on(paper: Event, order: Str, item: Str) -> Int {
  :delivery(it) = paper else return 0
  it.receipts
    .filter(receipt => it.order == order and receipt.item == item)
    .sum(receipt => receipt.rejected)
}

// The position of each ticked line, and its pieces.
fn ticks_on(journal: Journal, paper: Event) -> List<(Int, Counted)> {
  :credit(note) = paper else return []
  :invoice(invoice) = journal.events[note.invoice] else panic("that's an invoice")
  folders = journal.orders.map(order => Folder { order })
  note.lines.filter_map(credited => {
    (line, portion) = (invoice.lines[credited.position], try credited.portion)
    if not portion.went_back { return none }
    pieces =
      portion.quantity * size_of(portion.unit, try ordered_item(folders, invoice.supplier, line))
    (
      Int(credited.position),
      Counted { order: line.order, item: line.item, pieces, is_returned: true },
    )
  })
}

// The journal after a change that the clerk says yes to, or none if the change has to be refused.
pub fn after(before: Journal, change: Change) -> Journal? {
  var journal = copy before
  if before.parts_from is none and change is :enter(_) | :pay(_, _) {
    journal.parts_from = before.next_id
  }

  match change {
    :add_order(order) => journal.orders.push(order)
    :amend_order(order) => {
      at = try before.orders.find_where(it => it.number == order.number)
      journal.orders[at] = order
    }
    :remove_order(number) => journal.orders = before.orders.filter(it => it.number != number)
    :enter(event) => {
      journal.events[before.next_id] = event
      journal.next_id += 1
      if event is :credit(note) and note.lines.any(it => it.portion?.went_back == true) {
        found = try outcomes(journal)
        for at, was in try outcomes(before) {
          if was.id != note.invoice and found[at].payable() < was.payable() { return none }
        }
      }
    }
    :correct(id, event) => {
      if not before.events.has(id) or has_credit_note(before, id) { return none }
      if (before.events[id], event) is (:invoice(was), :invoice(now)) {
        is_paid = before.payments.any(it => it.invoice == id)
        if is_paid and plain(was.number) != plain(now.number) { return none }
      }

      journal.events[id] = event
      if not can_follow(before, change, journal) {
        turns = journal.events.map((other, it) => (other, it))
        journal.events = Map.of_pairs(turns.sorted_by(((other, it)) => is_about(id, other, it)))
      }

      still_held = held_as_duplicates(try outcomes(journal))
      for other in held_as_duplicates(try outcomes(before)) {
        if other != id and not still_held.has(other) { return none }
      }
    }
    :remove(id) => journal.events = before.events.filter((other, _) => other != id)
    :pay(ids, date) => {
      journal.payments += run_for(before, try outcomes(before), ids, date)
      journal.next_id += 1
    }
    :cancel_run(run) => journal.payments = before.payments.filter(it => it.run != run)
  }

  if can_follow(before, change, journal) { journal } else { none }
}

// Once a supplier's last invoice in the run has been paid, what it owes back comes off its total.
fn run_for(journal: Journal, found: [Outcome], ids: [Int], date: Date) -> List<Payment> {
  paying = found.filter(it => ids.has(it.id) and it.due() > 0)
  var rows = List<Payment>()
  for at, outcome in paying {
    rows.push(row_for(journal, outcome.id, outcome.due(), date))
    supplier = supplier_of(journal, outcome.id)
    if paying[at + 1..].any(it => supplier_of(journal, it.id) == supplier) { continue }
    var total = paying.sum(it => if supplier_of(journal, it.id) == supplier { it.due() } else { 0 })
    for owing in found.sorted_by(it => it.id) {
      deduction = min(total, owing.excess())
      if deduction == 0 or supplier_of(journal, owing.id) != supplier { continue }
      rows.push(row_for(journal, owing.id, -deduction, date))
      total -= deduction
    }
  }

  rows
}

fn supplier_of(journal: Journal, id: Int) -> List<u8> {
  :invoice(invoice) = journal.events[id] else panic("that's an invoice")
  plain(invoice.supplier)
}

fn row_for(journal: Journal, id: Int, amount: Int, date: Date) -> Payment {
  :invoice(invoice) = journal.events[id] else panic("that's an invoice")
  Payment {
    run: journal.next_id,
    date,
    invoice: id,
    supplier: invoice.supplier,
    number: invoice.number,
    amount: Money.units(amount),
  }
}

fn has_credit_note(journal: Journal, id: Int) -> Bool {
  journal.events.any((_, event) => event is :credit(note) and note.invoice == id)
}

fn held_as_duplicates(found: [Outcome]) -> List<Int> {
  found.filter(outcome => outcome.suspicion is not none).map(outcome => outcome.id)
}

fn is_about(paper: Int, id: Int, event: Event) -> Bool {
  if event is :release(release) { release.invoice == paper or id == paper } else { id == paper }
}
