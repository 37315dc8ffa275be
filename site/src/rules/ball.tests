import ./pattern { Pattern }

const hook = Shot { board: 10, angle: 0, speed: 18, spin: -200 }

fn even(drops: oil.Coat) -> Oil { Oil.laid((_, _) => drops) }

fn hooked(lane_oil: Oil, y: F64 = 720.0) -> F64 { lane.x_of(10.0) - Run.of(hook, lane_oil).x_at(y) }

expect grip_on(0) == 220 and grip_on(500) == 45 and grip_on(1000) == 20

test "a ball with no spin goes straight on any oil" {
  run = Run.of(Shot { ..hook, spin: 0 }, even(each(0, 400, 1000)))
  expect (run.entry_board() else 0.0).is_near(10.0, 0.001)
  expect run.track() == List<Board>.filled(60, 10)
}

test "the less oil there is, the more a spinning ball hooks" {
  expect 0.0 < hooked(even(1000), y: 400.0) < hooked(even(500), y: 400.0)
  expect hooked(even(500), y: 400.0) < hooked(even(200), y: 400.0)
}

test "only the oil beneath the ball matters, and only once it gets there" {
  dry_elsewhere = Oil.laid((_, board) => if board < 6 { 0 } else { 1000 })
  expect hooked(dry_elsewhere) == hooked(even(1000))

  dry_ahead = Oil.laid((foot, _) => if foot >= 40 { 0 } else { 1000 })
  expect hooked(dry_ahead, y: 470.0) == hooked(even(1000), y: 470.0)
  expect hooked(dry_ahead) > hooked(even(1000)) + 3.0
}

test "a ball that has stopped slipping rolls at the speed that momentum gives it" {
  // A solid sphere ends at five sevenths of its speed, plus two sevenths of its roll.
  run = Run.of(Shot { board: 20, angle: 0, speed: 15, spin: 0 }, even(0))
  expect run.balls[run.balls.size - 1].velocity.y.is_near(264.0 * (5.0 + 2.0 * 0.3) / 7.0, 0.01)
}

test "spin to the right mirrors spin to the left" {
  fresh = Pattern.house.fresh()
  left = Run.of(Shot { board: 15, angle: 100, speed: 17, spin: -300 }, fresh)
  right = Run.of(Shot { board: 25, angle: -100, speed: 17, spin: 300 }, fresh)
  expect left.x_at(720.0).is_near(-right.x_at(720.0), 0.001)
}

test "every shot reaches the pit in good time, and stays in a gutter that it enters" (shot: Shot) {
  run = Run.of(shot, even(each(0, 1000)))
  expect run.balls.size < 600
  dropped = run.balls.find_where(ball => ball.is_in_gutter()) else return
  expect run.balls[dropped..].all(ball => ball.is_in_gutter())
}
