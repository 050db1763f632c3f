import ./helpers { march }

const first = Source { invoice: 1, position: 0 }
const second = Source { invoice: 2, position: 0 }

fn Stock.drawn_by_note(self) -> List<Text> {
  @lots.map(lot => "{lot.note} {lot.draws.sum(it => it.pieces)}")
}

test "the oldest delivery is drawn on first, whenever it was entered" {
  var stock = Stock(100)
  stock.receive("newer", march(9), 40, 0)
  stock.receive("older", march(2), 30, 0)
  stock.receive("same day", march(9), 30, 0)
  expect stock.draw(first, 45) == 45
  expect stock.drawn_by_note() == ["older 30", "newer 15", "same day 0"]
}

test "pieces that are rejected or already drawn can't be drawn" {
  var stock = Stock(100)
  stock.receive("only", march(2), 50, 8)
  expect stock.draw(first, 30) == 30
  expect stock.draw(second, 30) == 12
  expect stock.draw(second, 18) == 0
}

test "pieces beyond the order can't be drawn" {
  var stock = Stock(100)
  stock.receive("too many", march(2), 120, 0)
  expect stock.draw(first, 120) == 100
}

test "a line gives back its newest pieces, and none of another line's" {
  var stock = Stock(100)
  stock.receive("older", march(2), 30, 0)
  stock.receive("newer", march(9), 40, 0)
  expect stock.draw(first, 45) == 45 and stock.draw(second, 20) == 20
  stock.take_back(first, 20)
  expect stock.drawn_by_note() == ["older 25", "newer 20"]
  expect stock.lots[1].draws == [Draw { source: second, pieces: 20 }]
}

fn Stock.returned_by_note(self) -> List<Text> { @lots.map(lot => "{lot.note} {lot.returned}") }

test "the oldest unbilled pieces are returned, and are no longer good" {
  var stock = Stock(100)
  stock.receive("older", march(2), 30, 4)
  stock.receive("newer", march(9), 40, 0)
  expect stock.draw(first, 20) == 20
  stock.return_pieces(10)
  expect stock.returned_by_note() == ["older 6", "newer 4"]
  expect (stock.received(), stock.rejected(), stock.returned(), stock.unplaced) == (70, 4, 10, 0)
  expect stock.draw(second, 50) == 36
}

test "pieces that went back before their delivery was entered come out of it" {
  var stock = Stock(100)
  stock.return_pieces(10)
  stock.receive("short", march(2), 8, 2)
  expect stock.unplaced == 4 and stock.draw(first, 50) == 0
  stock.receive("rest", march(9), 30, 0)
  expect stock.returned_by_note() == ["short 6", "rest 4"]
  expect stock.unplaced == 0 and stock.draw(first, 50) == 26
}
