fn card_of(balls: [Pinfall]) -> Card {
  var card = Card()
  for pins in balls { card.record(pins) }
  card
}

fn with_tenth(balls: [Pinfall]) -> Card { card_of(List<Pinfall>.filled(18, 0) + balls) }

fn symbols(card: Card, frame: Size) -> Text {
  card.marks(frame).map(mark => mark.symbol()).join("")
}

fn totals(card: Card) -> List<Int> {
  List.filled_by(10, frame => card.running_total(frame)).filter_map(total => total)
}

expect card_of(List<Pinfall>.filled(12, 10)).total() == 300
expect card_of(List<Pinfall>.filled(21, 5)).total() == 150
expect card_of(List<Pinfall>.filled(20, 0)).total() == 0

test "a game with a bit of everything" {
  card = card_of([10, 7, 3, 9, 0, 10, 0, 8, 8, 2, 0, 6, 10, 10, 10, 8, 1])
  expect totals(card) == [20, 39, 48, 66, 74, 84, 90, 120, 148, 167]
  expect List.filled_by(10, frame => symbols(card, frame)).join(" ") == "X 7/ 9– X –8 8/ –6 X X X81"
  expect card.is_full()
}

test "a strike waits for two more balls, and a spare for one" {
  expect totals(card_of([10, 4])) == []
  expect totals(card_of([10, 4, 6])) == [20]
  expect totals(card_of([10, 4, 6, 3])) == [20, 33]
}

test "ten pins after a miss are a spare" {
  card = card_of([0, 10, 3, 4])
  expect symbols(card, 0) == "–/" and totals(card) == [13, 20]
  expect symbols(with_tenth([10, 0, 10]), tenth) == "X–/"
}

test "the tenth frame gives an extra ball only for a strike or a spare" {
  expect with_tenth([4, 5]).is_full()
  expect with_tenth([4, 6]).standing() == 10
  expect with_tenth([10, 0]).standing() == 10
  expect with_tenth([10, 7]).standing() == 3
  expect with_tenth([10, 10]).standing() == 10
  expect symbols(with_tenth([4, 6, 10]), tenth) == "4/X"
  expect symbols(with_tenth([4, 6, 4]), tenth) == "4/4"
  expect with_tenth([4, 6, 10]).total() == 20
}

// This scores forward, as a machine does: each ball pays the earlier frames that are owed it.
test "any game matches a scorer that pays bonuses as it goes" (wishes: [Pinfall; 21]) {
  var card = Card(), expected = 0, next_ball = 0
  var owed_next = 0, owed_after = 0
  for frame in 0..10 {
    var standing = 10, bowled = 0, allowed = 2
    while bowled < allowed {
      expect card.frame() == frame and card.standing() == standing
      pins = min(wishes[next_ball], standing)
      card.record(pins)
      expected += pins * (1 + owed_next)
      (owed_next, owed_after) = (owed_after, 0)
      (next_ball, bowled, standing) = (next_ball + 1, bowled + 1, standing - pins)
      if standing > 0 { continue }
      if frame == 9 {
        (standing, allowed) = (10, 3)
      } else {
        (owed_next, owed_after, allowed) = (owed_next + 1, 2 - bowled, 0)
      }
    }
  }

  expect card.is_full() and card.total() == expected
}
