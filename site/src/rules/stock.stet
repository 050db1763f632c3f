// What has been delivered of one item on one order, and which invoice lines have drawn on it.
import time { Date }
import ./documents { Pieces }

// Names one line of one invoice.
pub data Source { invoice: Int, position: Size }

pub data Draw { source: Source, pieces: Pieces }

// The pieces that came with one delivery note. The returned pieces went back with a credit note,
// and are among those rejected.
pub type Lot {
  pub readonly note: Text,
  pub readonly date: Date,
  pub readonly received: Pieces,
  pub readonly rejected: Pieces,
  pub readonly returned: Pieces = 0,
  pub readonly draws: List<Draw> = [],
}
  // No piece is drawn twice, and a rejected piece is never drawn.
  claim @draws.sum(draw => draw.pieces) <= @received - @rejected
  claim @returned <= @rejected

pub fn Lot.accepted(self) -> Pieces { @received - @rejected }

pub fn Lot.unbilled(self) -> Pieces { @accepted() - @draws.sum(draw => draw.pieces) }

spec fn Lot.is_used_up(self) -> Bool { @draws.sum(draw => draw.pieces) == @received - @rejected }

// Claims use these totals, which can't overflow.
pub spec fn accepted_in(lots: [Lot]) -> Int { lots.sum(lot => lot.received - lot.rejected) }

pub spec fn drawn_from(lots: [Lot]) -> Int { lots.sum(lot => lot.draws.sum(draw => draw.pieces)) }

pub spec fn notes_of(lots: [Lot]) -> List<Text> { lots.map(lot => lot.note) }

pub spec fn Stock.spare(self) -> Int { min(@ordered, accepted_in(@lots)) - drawn_from(@lots) }

// The pieces that came, less those that were rejected or went back.
pub spec fn Stock.good(self) -> Int { accepted_in(@lots) - @unplaced }

// A delivery counts wherever it stands in the journal, even behind the credit note that sent its
// pieces back. Until then they're `unplaced`.
pub type Stock {
  pub readonly ordered: Pieces,
  pub readonly lots: List<Lot>,
  pub readonly unplaced: Size = 0,
}
  // Pieces beyond the order aren't drawn, even if they were delivered.
  claim 0 <= drawn_from(@lots) <= min(@ordered, accepted_in(@lots))
  // The oldest delivery comes first.
  claim every later in 0..@lots.size {
    every earlier in 0..later { @lots[earlier].date <= @lots[later].date }
  }

pub fn Stock.new(ordered: Pieces) -> Stock { Stock { ordered, lots: [] } }

pub fn Stock.received(self) -> Int { @lots.sum(lot => lot.received) }

pub fn Stock.rejected(self) -> Int { @lots.sum(lot => lot.rejected) }

pub fn Stock.returned(self) -> Int { @lots.sum(lot => lot.returned) }

pub fn Stock.accepted(self) -> Int { @lots.sum(lot => lot.received - lot.rejected) }

pub fn Stock.drawn(self) -> Int { @lots.sum(lot => lot.draws.sum(draw => draw.pieces)) }

// How many more pieces can be drawn now.
pub fn Stock.available(self) -> Pieces {
  claim result == @spare()

  min(@ordered, @accepted()) - @drawn()
}

// A note that's entered late still takes its place by its date.
pub fn Stock.receive(edit self, note: Str, date: Date, received: Pieces, rejected: Pieces) {
  require rejected <= received
  claim @good() == old @good() + received - rejected
  claim drawn_from(@lots) == drawn_from(old @lots) and @ordered == old @ordered
  claim every other: Text {
    notes_of(@lots).has(other) == (other == note or notes_of(old @lots).has(other))
  }

  place = @lots.find_where(lot => lot.date > date) else @lots.size
  returned: Pieces = min(@unplaced, received - rejected)
  @lots.insert(place, Lot { note, date, received, rejected: rejected + returned, returned })
  @unplaced -= returned
}

// Draws as many of the wanted pieces as there are, and returns how many that was.
pub fn Stock.draw(edit self, source: Source, wanted: Pieces) -> Pieces {
  claim result == min(wanted, old @spare())
  claim drawn_from(@lots) == drawn_from(old @lots) + result
  claim accepted_in(@lots) == accepted_in(old @lots) and @ordered == old @ordered
  claim notes_of(@lots) == notes_of(old @lots) and @unplaced == old @unplaced

  count = min(wanted, @available())
  draw_oldest_first(edit @lots, source, count)
  count
}

// A line that needs fewer pieces keeps its oldest, and gives the rest back.
pub fn Stock.take_back(edit self, source: Source, count: Pieces) {
  claim drawn_from(@lots) == drawn_from(old @lots) - count
  claim accepted_in(@lots) == accepted_in(old @lots) and @ordered == old @ordered
  claim notes_of(@lots) == notes_of(old @lots) and @unplaced == old @unplaced

  var left = count
  for at in reverse 0..@lots.size {
    invariant drawn_from(@lots) - left == drawn_from(old @lots) - count

    if left == 0 { return }
    left -= @lots[at].take_back(source, left)
  }

  if left > 0 { panic("a line's matched pieces were drawn from its stock") }
}

// The oldest unbilled pieces are the ones that go back.
pub fn Stock.send_back(edit self, count: Size) {
  claim @good() == old @good() - count
  claim drawn_from(@lots) == drawn_from(old @lots) and @ordered == old @ordered
  claim notes_of(@lots) == notes_of(old @lots)

  var left = count
  for at in 0..@lots.size {
    edit lot = @lots[at]
    pieces = min(left, lot.unbilled())
    lot.rejected += pieces
    lot.returned += pieces
    left -= pieces
  }

  @unplaced += left
}

// Takes back as many of the wanted pieces as the line has, and returns how many that was.
fn Lot.take_back(edit self, source: Source, wanted: Pieces) -> Pieces {
  claim result <= wanted and identical(self, Lot { ..old self, draws: @draws })
  claim @draws.sum(draw => draw.pieces) == (old @draws).sum(draw => draw.pieces) - result

  var left = wanted
  for at in reverse 0..@draws.size {
    if @draws[at].source != source { continue }
    pieces = min(left, @draws[at].pieces)
    @draws[at].pieces -= pieces
    left -= pieces
  }

  @draws.retain(draw => draw.pieces > 0)
  wanted - left
}

fn draw_oldest_first(edit lots: List<Lot>, source: Source, count: Pieces) {
  proved require count <= accepted_in(lots) - drawn_from(lots)
  claim drawn_from(lots) == drawn_from(old lots) + count
  claim accepted_in(lots) == accepted_in(old lots) and notes_of(lots) == notes_of(old lots)
  claim lots.size == old lots.size and every i, lot in lots { lot.date == (old lots)[i].date }

  // A delivery is only drawn on once every older one is used up.
  claim every later, lot in lots {
    lot == (old lots)[later] or every earlier in 0..later { lots[earlier].is_used_up() }
  }

  var left = count
  for at in 0..lots.size {
    invariant lots.size == old lots.size and every i, lot in lots { lot.date == (old lots)[i].date }
    invariant every i in at..lots.size { identical(lots[i], (old lots)[i]) }
    invariant every i in 0..at { lots[i].is_used_up() }
    invariant accepted_in(lots) == accepted_in(old lots) and notes_of(lots) == notes_of(old lots)
    invariant drawn_from(lots) + left == drawn_from(old lots) + count

    pieces = min(left, lots[at].unbilled())
    if pieces > 0 { lots[at].draws.push(Draw { source, pieces }) }
    left -= pieces
    if left == 0 { return }
  }

  prove drawn_from(lots) == accepted_in(lots)
}
