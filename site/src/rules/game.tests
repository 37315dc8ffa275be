import ./fixtures { down_ten, into_right_gutter }
import ./trials

fn bowlers(game: Game) -> List<Bowler> { game.deliveries.map(it => it.bowler) }

test "two misses end a frame, and forty end the game" {
  var game = Game(:house, 1)
  for _ in 0..40 { _ = game.bowl(into_right_gutter) }
  expect bowlers(game)[..6] == [:you, :you, :rival, :rival, :you, :you]
  expect game.turn() is none and game.rack().is_empty()
  expect game.side(:you).card.total() == 0
}

test "the second ball faces the pins that the first left, and the rival gets a new rack" {
  var game = Game(:house, 1)
  _ = game.bowl(Shot { board: 2, angle: 0, speed: 15, spin: 0 })
  expect game.side(:you).card.balls == [1]
  expect game.rack().map(it => it.number) == [1, 2, 3, 4, 5, 6, 7, 8, 9]
  _ = game.bowl(into_right_gutter)
  expect game.turn() == Bowler.rival and game.rack().size == 10
}

test "the rival's ball moves the oil just as the player's does" {
  var by_you = Game(:house, 1), by_rival = Game(:house, 1)
  for shot in [down_ten, into_right_gutter, into_right_gutter, into_right_gutter] {
    _ = by_you.bowl(shot)
  }

  for shot in [into_right_gutter, into_right_gutter, down_ten, into_right_gutter] {
    _ = by_rival.bowl(shot)
  }

  expect by_rival.oil == by_you.oil
  expect by_rival.oil.at(20, 10) < Pattern.house.fresh().at(20, 10) and by_rival.oil.at(50, 10) > 0
}

test "each pattern's opening line strikes on fresh oil, and slowly stops working" {
  pattern = each(Pattern.house, Pattern.short, Pattern.long)
  var game = Game(pattern, 1)
  trials.play_out(edit game, (now, bowler) => {
    if bowler == :you and now.rack().size == 10 { pattern.opening_line } else { into_right_gutter }
  })

  entries = game.deliveries
    .filter(it => it.bowler == :you and it.rack.size == 10)
    .map(it => Run.of(it.shot, it.oil).entry_board() else panic("it's in the gutter"))

  expect game.deliveries[0].felled() == 10
  expect entries[0].is_near(17.7, 0.3) and entries[1].is_near(17.7, 0.8)

  // By the tenth frame it's on the far side of the head pin.
  expect entries[9] > 21.0
}

test "in any game the turns go frame by frame, and the cards add up to the pins" (
  shots: [Shot; 4],
  seed: u32,
) {
  set_time_limit(120s)
  var game = Game(:short, seed)
  trials.play_out(edit game, (now, _) => shots[now.deliveries.size % 4])
  expect game.turn() is none
  expect game.deliveries.map(it => (it.frame, Int(it.bowler))).is_sorted()
  for bowler in Bowler.all {
    felled = game.deliveries.filter(it => it.bowler == bowler).map(it => it.felled())
    expect game.side(bowler).card.balls.map(pins => Int(pins)) == felled
  }
}

test "the pinsetter places the pins afresh for each ball, and for each game" {
  var game = Game(:house, 1)
  for _ in 0..4 { _ = game.bowl(into_right_gutter) }
  racks = game.deliveries.map(it => it.rack) + [Game(:house, 2).rack()]
  for at, rack in racks { expect not racks[..at].has(rack) }
}
