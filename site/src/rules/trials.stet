// Tries lines out at length, for the tests and the programs in slow/. The page doesn't use it.
import random
import ./aim
import ./ball { Run }
import ./deck { Crash }
import ./game { Bowler, Game }
import ./lane
import ./oil { Oil }
import ./pattern { Pattern }
import ./pin
import ./rival { Rival }
import ./shot { Shot }

// The numbers of racks and of games that a rate is taken over.
pub const racks = 200
pub const games = 60

fn is_strike(run: Run, oil: Oil, seed: Int) -> Bool {
  var rng = random.new(seed)
  Crash.of(run, deck.rack(pin.all, edit rng), oil).survivors(pin.all).is_empty()
}

// How many of `racks` racks the line strikes.
pub fn strikes(line: Shot, oil: Oil) -> Int {
  run = Run.of(line, oil)
  List.filled_by(racks, seed => is_strike(run, oil, seed)).count(it => it)
}

// Each bowler has at most 21.
const most_balls = 42

// Plays a game turn by turn, until it's over or has this many balls. `choose` gives each shot, and
// `watch` is then shown the game and that ball's run.
pub fn play_out(
  edit game: Game,
  choose: fn(Game, Bowler) -> Shot,
  watch: fn(Game, Run) = ignore,
  balls: Size = most_balls,
) {
  while game.deliveries.size < balls and game.turn() is some(bowler) {
    film = game.bowl(choose(game, bowler))
    watch(game, film.run)
  }
}

pub fn ignore(_: Game, _: Run) {}

// A new game against a rival, in which `yours` gives each of the player's shots.
pub fn played_by(
  pattern: Pattern,
  seed: Int,
  yours: fn(Game) -> Shot,
  rival: Rival = :rex,
  watch: fn(Game, Run) = ignore,
  balls: Size = most_balls,
) -> Game {
  var game = Game(pattern, u32(seed))
  play_out(
    edit game,
    (now, bowler) => if bowler == :you { yours(now) } else { rival.next_shot(now) },
    watch: watch,
    balls: balls,
  )

  game
}

// The player bowls `line` at every full rack, and a straight ball at the front pin of every spare.
pub fn played(pattern: Pattern, line: Shot, seed: Int, rival: Rival = :rex) -> Game {
  played_by(pattern, seed, game => stubborn_shot(game, line), rival: rival)
}

pub fn stubborn_shot(game: Game, line: Shot) -> Shot {
  standing = game.side(:you).standing
  if standing.size == 10 { return line }
  front = pin.spot(standing.min() else panic("a spare needs a pin"))
  aim.quickly_through(front, shot.straight_ball, game.oil)
}

// The player's strikes in frames 1–3 and in frames 8–10, each out of `frames`.
pub data Tally { early: Int = 0, late: Int = 0, frames: Int = 0 }

pub fn Tally.of(pattern: Pattern, line: Shot) -> Tally {
  var tally = Tally {}
  for seed in 0..games { tally.add(played(pattern, line, seed)) }
  tally
}

fn Tally.add(edit self, game: Game) {
  card = game.side(:you).card
  @early += [0, 1, 2].count(frame => card.marks(frame)[0] == :strike)
  @late += [7, 8, 9].count(frame => card.marks(frame)[0] == :strike)
  @frames += 3
}

// It strikes at least half the time early on, and more than two thirds as often at the end.
pub fn Tally.keeps_winning(self) -> Bool { 2 * @early >= @frames and 3 * @late > 2 * @early }

// The same shot, turned to reach a board at the head pin on fresh oil, or as near to it as it can.
pub fn aimed_at(board: F64, line: Shot, pattern: Pattern) -> Shot {
  aim.quickly_through(lane.entry_place(board), line, pattern.fresh())
}

// What `aim.refined_at_pocket` should give on fresh oil, found by trying every angle on the slider.
pub fn best_of_every_angle(line: Shot, fresh: Oil) -> Shot? {
  pocket = if line.spin > 0 { 40.0 - 17.7 } else { 17.7 }
  var misses = List<(Shot, F64)>()
  for angle in -400..=400 by 2 {
    reached = Run.of(Shot { ..line, angle }, fresh).entry_board() else continue
    misses.push((Shot { ..line, angle }, (reached - pocket).abs()))
  }

  (nearest, missed_by) = try misses.min_by(it => it.1)
  if missed_by > 0.5 { none } else { nearest }
}

// Most lines are nowhere near a limit, so the two searches below stop once that's clear.
pub fn strikes_over_a_third(line: Shot, oil: Oil) -> Bool {
  run = Run.of(line, oil)
  var struck = 0
  for seed in 0..racks {
    if is_clearly_under(1.0 / 3.0, struck, seed) { return false }
    if is_strike(run, oil, seed) { struck += 1 }
  }

  3 * struck > racks
}

pub fn keeps_winning(pattern: Pattern, line: Shot) -> Bool {
  is_lasting(seed => played(pattern, line, seed))
}

// Whether the player keeps winning over the games that `play` makes from the seeds.
fn is_lasting(play: fn(Int) -> Game) -> Bool {
  var tally = Tally {}
  for seed in 0..games {
    // Two thirds of a half is a third, so a line that ends below that has stopped winning.
    if is_clearly_under(0.5, tally.early, tally.frames) { return false }
    if is_clearly_under(1.0 / 3.0, tally.late, tally.frames) { return false }
    tally.add(play(seed))
  }

  tally.keeps_winning()
}

// Whether there are too few strikes for this rate, by more than 2.4 standard deviations.
fn is_clearly_under(rate: F64, struck: Int, tries: Int) -> Bool {
  F64(struck) < F64(tries) * rate - 2.4 * (F64(tries) * rate * (1.0 - rate)).sqrt()
}
