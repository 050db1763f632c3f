// What has been delivered of one item on one order, and which invoice lines have drawn on it.
import time { Date }
import ./documents { Pieces }

// Names one line of one invoice.
pub data Source { invoice: Int, position: Size }

pub data Draw { source: Source, pieces: Pieces }

// The pieces that came with one delivery note. `rejected` is what that note says, and `returned`
// are further pieces that credit notes have returned. The rest are good.
pub type Lot {
  pub readonly note: Text,
  pub readonly date: Date,
  pub readonly received: Pieces,
  pub readonly rejected: Pieces,
  pub readonly returned: Pieces = 0,
  pub readonly draws: List<Draw> = [],
}
  // No piece is drawn twice, and a rejected or returned piece is never drawn.
  claim @draws.sum(draw => draw.pieces) <= @received - @rejected - @returned

fn Lot.good(self) -> Pieces { @received - @rejected - @returned }

pub fn Lot.unbilled(self) -> Pieces { @good() - @draws.sum(draw => draw.pieces) }

spec fn Lot.is_used_up(self) -> Bool {
  @draws.sum(draw => draw.pieces) == @received - @rejected - @returned
}

// Claims use these totals, which can't overflow.
pub spec fn good_in(lots: [Lot]) -> Int {
  lots.sum(lot => lot.received - lot.rejected - lot.returned)
}

pub spec fn drawn_from(lots: [Lot]) -> Int { lots.sum(lot => lot.draws.sum(draw => draw.pieces)) }

pub spec fn notes_of(lots: [Lot]) -> List<Text> { lots.map(lot => lot.note) }

pub spec fn Stock.spare(self) -> Int { min(@ordered, good_in(@lots)) - drawn_from(@lots) }

// The pieces that came, less those that were rejected or returned.
pub spec fn Stock.good(self) -> Int { good_in(@lots) - @unplaced }

// A delivery counts wherever it stands in the journal, even behind the credit note that returned
// its pieces. Until then they're `unplaced`.
pub type Stock {
  pub readonly ordered: Pieces,
  pub readonly lots: List<Lot>,
  pub readonly unplaced: Size = 0,
}
  // Pieces beyond the order aren't drawn, even if they were delivered.
  claim 0 <= drawn_from(@lots) <= min(@ordered, good_in(@lots))
  // The oldest delivery comes first.
  claim every later in 0..@lots.size {
    every earlier in 0..later { @lots[earlier].date <= @lots[later].date }
  }

pub fn Stock.new(ordered: Pieces) -> Stock { Stock { ordered, lots: [] } }

pub fn Stock.received(self) -> Int { @lots.sum(lot => lot.received) }

pub fn Stock.rejected(self) -> Int { @lots.sum(lot => lot.rejected) }

pub fn Stock.returned(self) -> Int { @lots.sum(lot => lot.returned) }

// This is all the good pieces, unless some returned ones are still unplaced.
pub fn Stock.good_in_lots(self) -> Int {
  @lots.sum(lot => lot.received - lot.rejected - lot.returned)
}

pub fn Stock.drawn(self) -> Int { @lots.sum(lot => lot.draws.sum(draw => draw.pieces)) }

// How many more pieces can be drawn now.
pub fn Stock.available(self) -> Pieces {
  claim result == @spare()

  min(@ordered, @good_in_lots()) - @drawn()
}

// A note that's entered late still takes its place by its date.
pub fn Stock.receive(edit self, note: Str, date: Date, received: Pieces, rejected: Pieces) {
  require rejected <= received
  claim @good() == old @good() + received - rejected
  claim drawn_from(@lots) == drawn_from(old @lots) and @ordered == old @ordered
  claim every other: Text {
    notes_of(@lots).has(other) == (other == note or notes_of(old @lots).has(other))
  }

  place = @lots.find_where(lot => lot.date > date) else @lots.size
  returned: Pieces = min(@unplaced, received - rejected)
  @lots.insert(place, Lot { note, date, received, rejected, returned })
  @unplaced -= returned
}

// Draws as many of the wanted pieces as there are, and returns how many that was.
pub fn Stock.draw(edit self, source: Source, wanted: Pieces) -> Pieces {
  claim result == min(wanted, old @spare())
  claim drawn_from(@lots) == drawn_from(old @lots) + result
  claim good_in(@lots) == good_in(old @lots) and @ordered == old @ordered
  claim notes_of(@lots) == notes_of(old @lots) and @unplaced == old @unplaced

  count = min(wanted, @available())
  draw_oldest_first(edit @lots, source, count)
  count
}

// A line that needs fewer pieces keeps its oldest, and gives the rest back.
pub fn Stock.take_back(edit self, source: Source, count: Pieces) {
  claim drawn_from(@lots) == drawn_from(old @lots) - count
  claim good_in(@lots) == good_in(old @lots) and @ordered == old @ordered
  claim notes_of(@lots) == notes_of(old @lots) and @unplaced == old @unplaced

  var left = count
  for at in reverse 0..@lots.size {
    invariant drawn_from(@lots) - left == drawn_from(old @lots) - count

    if left == 0 { return }
    left -= @lots[at].take_back(source, left)
  }

  if left > 0 { panic("a line's matched pieces were drawn from its stock") }
}

// The oldest unbilled pieces are the ones that are returned.
pub fn Stock.return_pieces(edit self, count: Size) {
  claim @good() == old @good() - count
  claim drawn_from(@lots) == drawn_from(old @lots) and @ordered == old @ordered
  claim notes_of(@lots) == notes_of(old @lots)

  var left = count
  for at in 0..@lots.size {
    edit lot = @lots[at]
    pieces = min(left, lot.unbilled())
    lot.returned += pieces
    left -= pieces
  }

  @unplaced += left
}

// Takes back as many of the wanted pieces as the line has, and returns how many that was.
fn Lot.take_back(edit self, source: Source, wanted: Pieces) -> Pieces {
  claim result <= wanted and identical(self, Lot { ..old self, draws: @draws })
  claim @draws.sum(draw => draw.pieces) == (old @draws).sum(draw => draw.pieces) - result

  var left = wanted
  for at in reverse 0..@draws.size {
    if @draws[at].source != source { continue }
    pieces = min(left, @draws[at].pieces)
    @draws[at].pieces -= pieces
    left -= pieces
  }

  @draws.retain(draw => draw.pieces > 0)
  wanted - left
}

fn draw_oldest_first(edit lots: List<Lot>, source: Source, count: Pieces) {
  proved require count <= good_in(lots) - drawn_from(lots)
  claim drawn_from(lots) == drawn_from(old lots) + count
  claim good_in(lots) == good_in(old lots) and notes_of(lots) == notes_of(old lots)
  claim lots.size == old lots.size and every i, lot in lots { lot.date == (old lots)[i].date }

  // A delivery is only drawn on once every older one is used up.
  claim every later, lot in lots {
    lot == (old lots)[later] or every earlier in 0..later { lots[earlier].is_used_up() }
  }

  var left = count
  for at in 0..lots.size {
    invariant lots.size == old lots.size and every i, lot in lots { lot.date == (old lots)[i].date }
    invariant every i in at..lots.size { identical(lots[i], (old lots)[i]) }
    invariant every i in 0..at { lots[i].is_used_up() }
    invariant good_in(lots) == good_in(old lots) and notes_of(lots) == notes_of(old lots)
    invariant drawn_from(lots) + left == drawn_from(old lots) + count

    pieces = min(left, lots[at].unbilled())
    if pieces > 0 { lots[at].draws.push(Draw { source, pieces }) }
    left -= pieces
    if left == 0 { return }
  }

  prove drawn_from(lots) == good_in(lots)
}
