import ./fixtures { down_ten, game_after, into_left_gutter }
import ./pattern { Pattern }
import ./shot { Shot }

test "the first ball of a game doesn't drift" {
  drift = Drift.of(game_after(:house, 1, [Pattern.house.opening_line]), 0)
  expect (drift.from_drying, drift.from_smearing, drift.percent_dried) == (0, 0, 0)
  expect drift.left_on_fresh == []
}

test "a ball with no spin doesn't drift, however dry its track is" {
  drift = Drift.of(game_after(:house, 1, List.filled(9, down_ten)), 8)
  expect drift.tenths() == 0 and drift.percent_dried > 25
}

test "the missing oil is put down to whoever took it" {
  by_you = Drift.of(
    game_after(:house, 1, [
      down_ten,
      into_left_gutter,
      into_left_gutter,
      into_left_gutter,
      down_ten,
    ]),
    4,
  )
  by_rival = Drift.of(
    game_after(:house, 1, [
      into_left_gutter,
      into_left_gutter,
      down_ten,
      into_left_gutter,
      down_ten,
    ]),
    4,
  )
  by_both = Drift.of(
    game_after(:house, 1, [down_ten, into_left_gutter, down_ten, into_left_gutter, down_ten]),
    4,
  )
  expect by_you.percent_by_rival == 0 and by_rival.percent_by_rival == 100
  expect by_both.percent_by_rival is 48 | 49

  // A ball lifts nearly 9% of the oil beneath it, and smears nearly a third of that back.
  expect by_you.percent_dried == 6 and by_rival.percent_dried == 6
}

test "drying adds to a hook and smears take from it, whichever way it turns" {
  (shot, leftward) = each(
    (Pattern.house.opening_line, 1),
    (Shot { board: 20, angle: -220, speed: 17, spin: 325 }, -1),
  )
  drift = Drift.of(game_after(:house, 1, List.filled(10, shot)), 9)
  expect drift.from_drying * leftward > 30 and drift.from_smearing * leftward < 0

  moved = (drift.actual.entry_board() else 0.0) - (drift.on_fresh.entry_board() else 0.0)
  expect F64(drift.tenths()).is_near(moved * 10.0, 1.0)
}

test "what would have stood on fresh oil is what stands in a game where nobody has touched it" {
  light = Shot { board: 15, angle: 250, speed: 17, spin: -300 }
  worn = game_after(:house, 1, List.filled(9, light))
  untouched = game_after(:house, 1, List.filled(8, into_left_gutter) + [light])
  expect Drift.of(worn, 8).left_on_fresh == untouched.deliveries[8].left
  expect worn.deliveries[8].left != untouched.deliveries[8].left
}

test "the ball that's explained is the one that was bowled" (shots: [Shot; 3]) {
  var game = game_after(:house, 1, shots[..2])
  film = game.bowl(shots[2])
  expect Drift.of(game, 2).actual == film.run
}
