// A game as it's kept between visits. Its shots are bowled again to bring it back.
import json { Json }
import ./game { Game }
import ./pattern { Pattern }
import ./pin
import ./rival { Rival }
import ./shot { Shot }

// `leaves` has the pins that each shot left standing. An older page's save has none.
pub data SavedGame {
  pattern: Pattern,
  rival: Rival,
  seed: u32,
  shots: List<Shot> = [],
  leaves: List<List<pin.Number>> = [],
}

pub SavedGame is Json

pub fn SavedGame.of(game: Game, rival: Rival) -> SavedGame {
  claim result.pattern == game.pattern and result.seed == game.seed and result.rival == rival
  claim result.shots == shots_of(game) and result.leaves == leaves_of(game)

  shots = game.deliveries.map(it => it.shot)
  leaves = game.deliveries.map(it => it.left)
  SavedGame { pattern: game.pattern, rival, seed: game.seed, shots, leaves }
}

// The page that saved a game may have had other physics, so this is none unless every ball leaves
// the pins that it left then. Any shots beyond the end of the game are ignored.
pub fn SavedGame.replayed(self) -> Game? {
  claim if result is some(resumed) { leaves_of(resumed) == @leaves }

  // It's the very game that the shots make, oil and all, and only a different leave keeps it out.
  spec bowled = played(@pattern, @seed, @shots)
  claim bowled is some(whole)
    and identical(result, if leaves_of(whole) == @leaves { bowled } else { none })

  // No ball is changed, added or taken back.
  claim if result is some(resumed) { @agrees_with(resumed, @shots.size) }

  var game = Game(@pattern, @seed)
  for at, shot in @shots {
    invariant identical(played(@pattern, @seed, @shots[..at]), some(game))
      and @agrees_with(game, at)

    if game.turn() is not none { _ = game.bowl(shot) }
  }

  if game.deliveries.map(it => it.left) == @leaves { game } else { none }
}

// Whatever has been bowled, saving the game and bringing it back gives the same game.
pub proof fn every_game_comes_back(pattern: Pattern, seed: u32, shots: [Shot], rival: Rival) {
  claim if played(pattern, seed, shots) is some(game) {
    identical(SavedGame.of(game, rival).replayed(), some(game))
  }

  its_own_shots_make_it(pattern, seed, shots)
}

proof fn its_own_shots_make_it(pattern: Pattern, seed: u32, shots: [Shot]) {
  claim if played(pattern, seed, shots) is some(game) {
    game.pattern == pattern
      and game.seed == seed
      and identical(played(pattern, seed, shots_of(game)), some(game))
  }

  if shots.size > 0 {
    its_own_shots_make_it(pattern, seed, shots[..shots.size - 1])
  }
}

spec fn shots_of(game: Game) -> [Shot] { game.deliveries.map(it => it.shot) }
spec fn leaves_of(game: Game) -> [List<pin.Number>] { game.deliveries.map(it => it.left) }

// The game has this save's pattern and seed, and its first `count` shots unless it ends sooner.
spec fn SavedGame.agrees_with(self, game: Game, count: Int) -> Bool {
  game.pattern == @pattern
    and game.seed == @seed
    and @shots.starts_with(shots_of(game))
    and (game.deliveries.size == count or game.turn() is none)
}

// A new game after each of these shots in turn. It's none only if one of those calls never returns.
spec fn played(pattern: Pattern, seed: u32, shots: [Shot]) -> Game? {
  last = shots.last() else return begun(pattern, seed)
  after(try played(pattern, seed, shots[..shots.size - 1]), last)
}

// These two are `Game.new` and `Game.bowl` in a form that `played` can call.
fn begun(pattern: Pattern, seed: u32) -> Game? { Game(pattern, seed) }

fn after(game: Game, shot: Shot) -> Game? {
  var next = game
  if next.turn() is not none { _ = next.bowl(shot) }
  next
}
