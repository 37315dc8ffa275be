// Shots and games that the tests of the rules and of the page share.
import ./game { Game }
import ./pattern { Pattern }
import ./shot { Shot }

pub const into_right_gutter = Shot { board: 1, angle: 400, speed: 22, spin: 0 }
pub const into_left_gutter = Shot { board: 39, angle: -400, speed: 22, spin: 0 }
pub const clips_the_ten = Shot { board: 1, angle: 0, speed: 12, spin: 0 }
pub const down_ten = Shot { board: 10, angle: 0, speed: 18, spin: 0 }

// Any shots beyond the end of the game are left out.
pub fn game_after(pattern: Pattern, seed: u32, shots: [Shot]) -> Game {
  var game = Game(pattern, seed)
  for shot in shots {
    if game.turn() is not none { _ = game.bowl(shot) }
  }

  game
}

// Both bowlers fell just the 10 pin in each frame, so a whole game has 40 balls.
pub fn one_pin_a_frame(balls: Size) -> Game {
  game_after(:house, 7, List.filled(balls, clips_the_ten))
}
