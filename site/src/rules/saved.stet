// A game as it's kept between visits. Its shots are bowled again to bring it back.
import json { Json }
import ./game { Game }
import ./pattern { Pattern }
import ./pin
import ./rival { Rival }
import ./shot { Shot }

// `leaves` has the pins that each shot left standing. An older page's save has none.
pub data SavedGame {
  pattern: Pattern,
  rival: Rival,
  seed: u32,
  shots: List<Shot> = [],
  leaves: List<List<pin.Number>> = [],
}

pub SavedGame is Json

pub fn SavedGame.of(game: Game, rival: Rival) -> SavedGame {
  shots = game.deliveries.map(it => it.shot)
  leaves = game.deliveries.map(it => it.left)
  SavedGame { pattern: game.pattern, rival, seed: game.seed, shots, leaves }
}

// The page that saved a game may have had other physics, so this is none unless every ball leaves
// the pins that it left then. Any shots beyond the end of the game are ignored.
pub fn SavedGame.replayed(self) -> Game? {
  claim if result is some(resumed) { resumed.deliveries.map(it => it.left) == @leaves }

  var game = Game(@pattern, @seed)
  for shot in @shots {
    if game.turn() is none { break }
    _ = game.bowl(shot)
  }

  if game.deliveries.map(it => it.left) == @leaves { game } else { none }
}

test "a game comes back from its saved text just as it was" (shots: [Shot; 5], seed: u32) {
  var game = Game(:long, seed)
  for shot in shots { _ = game.bowl(shot) }
  saved = json.decode<SavedGame>(json.encode(SavedGame.of(game, :dot)))
  expect saved.replayed() == game and saved.rival == :dot
}

test "a game doesn't come back if one of its balls now leaves a different pin" {
  var game = Game(:house, 1)
  for _ in 0..4 {
    _ = game.bowl(Shot { board: 1, angle: 0, speed: 12, spin: 0 })
  }

  var saved = SavedGame.of(game, :rex)
  saved.leaves[each(0..4)][8] = 10
  expect saved.replayed() is none
}

test "a save with too many shots is a finished game" {
  var game = Game(:house, 1)
  while game.turn() is not none { _ = game.bowl(shot.straight_ball) }
  shots = List.filled(60, shot.straight_ball)
  expect SavedGame { ..SavedGame.of(game, :rex), shots }.replayed() == game
}
