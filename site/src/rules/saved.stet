// A game as it's kept between visits. Only the shots are saved, and everything else is bowled
// again.
import json { Json }
import ./game { Game }
import ./pattern { Pattern }
import ./rival { Rival }
import ./shot { Shot }

pub data SavedGame { pattern: Pattern, rival: Rival, seed: u32, shots: List<Shot> = [] }
pub SavedGame is Json

pub fn SavedGame.of(game: Game, rival: Rival) -> SavedGame {
  shots = game.deliveries.map(it => it.shot)
  SavedGame { pattern: game.pattern, rival, seed: game.seed, shots }
}

// Any shots beyond the end of the game are ignored.
pub fn SavedGame.replayed(self) -> Game {
  var game = Game(@pattern, @seed)
  for shot in @shots {
    if game.turn() is none { break }
    _ = game.bowl(shot)
  }

  game
}

test "a game comes back from its saved text just as it was" (shots: [Shot; 5], seed: u32) {
  var game = Game(:long, seed)
  for shot in shots { _ = game.bowl(shot) }
  saved = json.decode<SavedGame>(json.encode(SavedGame.of(game, :dot)))
  expect saved.replayed() == game and saved.rival == :dot
}

test "a save with too many shots is a finished game" {
  shots = List.filled(60, shot.straight_ball)
  expect SavedGame { pattern: :house, rival: :rex, seed: 1, shots }.replayed().turn() is none
}
