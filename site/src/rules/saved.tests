import ./trials

test "a game comes back from its saved text just as it was" (shots: [Shot; 5], seed: u32) {
  var game = Game(:long, seed)
  for shot in shots { _ = game.bowl(shot) }
  saved = json.decode<SavedGame>(json.encode(SavedGame.of(game, :dot)))
  expect saved.replayed() == game and saved.rival == :dot
}

test "a game doesn't come back if one of its balls now leaves a different pin" {
  var game = Game(:house, 1)
  for _ in 0..4 {
    _ = game.bowl(Shot { board: 1, angle: 0, speed: 12, spin: 0 })
  }

  var saved = SavedGame.of(game, :rex)
  saved.leaves[each(0..4)][8] = 10
  expect saved.replayed() is none
}

test "a save with too many shots is a finished game" {
  var game = Game(:house, 1)
  trials.play_out(edit game, (_, _) => shot.straight_ball)
  shots = List.filled(60, shot.straight_ball)
  expect SavedGame { ..SavedGame.of(game, :rex), shots }.replayed() == game
}

test "a game comes back from its saved text after every ball, to the last" {
  set_time_limit(120s)
  (pattern, rival) = each((Pattern.house, Rival.vera), (Pattern.short, Rival.rex))
  _ = trials.played_by(
    pattern,
    u32.max_value(),
    _ => pattern.opening_line,
    rival: rival,
    watch: (game, _) => {
      saved = json.decode<SavedGame>(json.encode(SavedGame.of(game, rival)))
      expect saved.replayed() == game and saved.rival == rival
    },
  )
}

test "a game doesn't come back if its save has lost a shot or a leave" {
  var game = Game(:house, 1)
  for _ in 0..4 { _ = game.bowl(shot.straight_ball) }
  saved = SavedGame.of(game, :rex)
  expect SavedGame { ..saved, shots: saved.shots[..3] }.replayed() is none
  expect SavedGame { ..saved, leaves: saved.leaves[..3] }.replayed() is none
}
