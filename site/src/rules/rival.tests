import ./ball { Run }
import ./game { Bowler }
import ./pattern { Pattern }
import ./trials

// The player bowls the opening line at every ball, even at a spare.
fn played_without_spares(rival: Rival, seed: Int, pattern: Pattern = :house) -> Game {
  trials.played_by(pattern, seed, _ => pattern.opening_line, rival: rival)
}

fn average(rival: Rival, pattern: Pattern) -> Int {
  List
      .filled_by(8, seed => played_without_spares(rival, seed, pattern: pattern))
      .sum(game => game.side(:rival).card.total())
    / 8
}

test "Dot is the easiest to beat and Vera the hardest, on every pattern" {
  set_time_limit(120s)
  pattern = each(Pattern.house, Pattern.short, Pattern.long)
  expect 110 < average(:dot, pattern) < average(:rex, pattern) < average(:vera, pattern) < 260
}

test "a player who bowls the opening line even at spares seldom beats Rex on House" {
  games = List.filled_by(12, seed => played_without_spares(:rex, seed))
  expect games.count(game => game.side(:you).card.total() > game.side(:rival).card.total()) <= 2
}

// The player bowls the opening line at each full rack, and aims spares as well as a rival would
// with a steady hand.
fn played_with_spares(pattern: Pattern, seed: Int) -> Game {
  trials.played_by(pattern, seed, game => {
    standing = game.side(:you).standing
    if standing.size == 10 { pattern.opening_line } else { spare_shot(standing, game) }
  })
}

fn lead_after(game: Game, frames: Size) -> Int {
  game.side(:you).card.total(frames: frames) - game.side(:rival).card.total(frames: frames)
}

test "with spares aimed, the opening line seldom outscores Rex in frames 6–10" {
  set_time_limit(180s)
  pattern = each(Pattern.house, Pattern.short, Pattern.long)
  games = List.filled_by(trials.games, seed => played_with_spares(pattern, seed))
  expect 3 * games.count(game => lead_after(game, 10) > lead_after(game, 5)) <= games.size

  // On Short its early lead is usually enough to win, and README.md's rule allows that.
  if pattern != :short {
    expect 2 * games.count(game => lead_after(game, 10) > 0) < games.size
  }
}

test "a fast, straight ball loses to Rex more often than not" {
  set_time_limit(120s)
  pattern = each(Pattern.house, Pattern.short, Pattern.long)
  line = Shot { board: 18, angle: 0, speed: 22, spin: 0 }
  games = List.filled_by(30, seed => trials.played(pattern, line, seed))
  expect games.count(game => game.side(:you).card.total() > game.side(:rival).card.total()) < 15
}

// A game on House in which the player has bowled one frame on this line.
fn after_first_frame(line: Shot) -> Game {
  var game = Game(:house, 1)
  while game.turn() == Bowler.you { _ = game.bowl(line) }
  game
}

test "Vera takes the player's line if it works, and not if it doesn't" {
  own_line = Shot { board: 24, angle: 244, speed: 17, spin: -325 }
  expect Rival.vera.next_shot(after_first_frame(own_line)).board == 24
  expect Rival.vera.next_shot(after_first_frame(Shot { ..own_line, angle: -400 })).board == 20
}

test "Vera leaves a hook that's too weak for its speed, however many pins it felled" {
  weak = trials.aimed_at(17.7, Shot { board: 12, angle: 0, speed: 22, spin: -250 }, :house)
  game = after_first_frame(weak)
  expect game.deliveries[0].felled() >= 7 and Rival.vera.next_shot(game).board == 20
}

test "the same seed gives the same game, and another gives a different one" {
  expect played_without_spares(:rex, 5).deliveries == played_without_spares(:rex, 5).deliveries
  expect played_without_spares(:rex, 5).oil != played_without_spares(:rex, 6).oil
}

test "Vera doesn't follow a line along the edge into the gutter" {
  line = trials.aimed_at(17.7, Shot { board: 4, angle: 0, speed: 18, spin: -275 }, :house)
  for it in trials.played(:house, line, 1, rival: :vera).deliveries {
    is_her_strike_ball = it.bowler == :rival and it.rack.size == 10
    if is_her_strike_ball { expect Run.of(it.shot, it.oil).entry_board() is not none }
  }
}

// The lines that Vera might borrow.
type StrongSpin = Int where 250 <= it <= 500

test "whatever line the player bowls, a rival aims each full rack's ball at the pocket" (
  pattern: Pattern,
  style: Shot,
  spin: StrongSpin,
  seed: u32,
) {
  set_time_limit(120s)
  rival = each(Rival.dot, Rival.rex, Rival.vera)
  hook = Shot { ..style, spin: if style.spin > 0 { spin } else { -spin } }
  line = trials.aimed_at(hook.pocket(), hook, pattern)
  _ = trials.played_by(pattern, seed, _ => line, rival: rival, watch: (game, _) => {
    if game.turn() == Bowler.rival and game.rack().size == 10 {
      planned = rival.strike_shot(game)
      reached = Run.of(planned, rival.remembered_oil(game)).entry_board()
      expect reached is some(board) and board.is_near(planned.pocket(), 1.0)
    }
  })
}
