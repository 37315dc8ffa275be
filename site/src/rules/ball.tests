import math
import random
import ./pattern { Pattern }

const hook = Shot { board: 10, angle: 0, speed: 18, spin: -200 }

fn even(drops: oil.Coat) -> Oil { Oil.laid((_, _) => drops) }

fn hooked(lane_oil: Oil, y: F64 = 720.0) -> F64 { lane.x_of(10.0) - Run.of(hook, lane_oil).x_at(y) }

expect grip_on(0) == 220 and grip_on(500) == 45 and grip_on(1000) == 20

test "a ball with no spin goes straight on any oil" {
  run = Run.of(Shot { ..hook, spin: 0 }, even(each(0, 400, 1000)))
  expect (run.entry_board() else 0.0).is_near(10.0, 0.001)
  expect run.track() == List<Board>.filled(60, 10)
}

test "the less oil there is, the more a spinning ball hooks" {
  expect 0.0 < hooked(even(1000), y: 400.0) < hooked(even(500), y: 400.0)
  expect hooked(even(500), y: 400.0) < hooked(even(200), y: 400.0)
}

test "only the oil beneath the ball matters, and only once it gets there" {
  dry_elsewhere = Oil.laid((_, board) => if board < 6 { 0 } else { 1000 })
  expect hooked(dry_elsewhere) == hooked(even(1000))

  dry_ahead = Oil.laid((foot, _) => if foot >= 40 { 0 } else { 1000 })
  expect hooked(dry_ahead, y: 470.0) == hooked(even(1000), y: 470.0)
  expect hooked(dry_ahead) > hooked(even(1000)) + 3.0
}

test "a ball that has stopped slipping rolls at the speed that momentum gives it" {
  // A solid sphere ends at five sevenths of its speed, plus two sevenths of its roll.
  run = Run.of(Shot { board: 20, angle: 0, speed: 15, spin: 0 }, even(0))
  expect run.balls[run.balls.size - 1].velocity.y.is_near(264.0 * (5.0 + 2.0 * 0.3) / 7.0, 0.01)
}

test "spin to the right mirrors spin to the left" {
  fresh = Pattern.house.fresh()
  left = Run.of(Shot { board: 15, angle: 100, speed: 17, spin: -300 }, fresh)
  right = Run.of(Shot { board: 25, angle: -100, speed: 17, spin: 300 }, fresh)
  expect left.x_at(720.0).is_near(-right.x_at(720.0), 0.001)
}

test "every shot reaches the pit in good time, and stays in a gutter that it enters" (shot: Shot) {
  run = Run.of(shot, even(each(0, 1000)))
  expect run.balls.size < 600
  dropped = run.balls.find_where(ball => ball.is_in_gutter()) else return
  expect run.balls[dropped..].all(ball => ball.is_in_gutter())
}

// Each of its squares is dry, or has up to a full coat, whatever its neighbors have.
fn patchy(seed: u32) -> Oil {
  var rng = random.new(seed)
  coats = List.filled_by(60 * 39, _ => max(rng.below(1300) - 299, 0))
  Oil.laid((foot, board) => coats[foot * 39 + board - 1])
}

test "a ball leaves at the board, angle, speed and spin that were set" (shot: Shot) {
  Ball { position, velocity, roll, .. } = Run.of(shot, even(0)).balls[0]
  expect position.y == 0.0 and position.x.is_near(F64(20 - shot.board) * 41.5 / 39.0, 1e-9)
  expect (velocity.x.atan2(velocity.y) * 18000.0 / math.pi).is_near(F64(shot.angle), 1e-6)
  expect (velocity.length() * 3600.0 / 63360.0).is_near(F64(shot.speed), 1e-6)

  // A turn a minute is 0.445 inches a second at the ball's surface, of which 65% is sideways.
  expect (roll.cross(velocity) / velocity.length()).is_near(F64(shot.spin) * 0.2893, 0.01)
}

// The proof of the friction assumes the first, and `Game.bowl` the second when it moves the oil.
test "on any oil a ball stays in range, and never comes back up the lane" (shot: Shot, seed: u32) {
  balls = Run.of(shot, patchy(seed)).balls
  expect balls.all(ball => ball.is_in_range())
  for next in 1..balls.size { expect balls[next].position.y > balls[next - 1].position.y }
}

test "a ball is always within two boards of its track, until the gutter" (shot: Shot, seed: u32) {
  run = Run.of(shot, patchy(seed))
  track = run.track()
  for ball in run.balls {
    (foot, board) = lane.square_at(ball.position) else continue

    // A ball can drop into the gutter in the first half of a foot, which then isn't worn.
    expect foot <= track.size
    if foot < track.size { expect (track[foot] - board).abs() <= 2 }
  }
}

test "between two ticks, a ball is on the straight line from one to the other" (shot: Shot) {
  run = Run.of(shot, even(300))
  for next in 1..run.balls.size {
    place = run.balls[next - 1].position * 0.75 + run.balls[next].position * 0.25
    expect run.x_at(place.y).is_near(place.x, 1e-9)
  }
}
