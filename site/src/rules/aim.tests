import ./pattern { Pattern }
import ./trials

test "a straight ball is aimed by plain geometry" {
  // Twelve inches across in 720 is 0.955 degrees.
  aimed = quickly_through(Vector { x: 12.0, y: 720.0 }, shot.straight_ball, Pattern.house.fresh())
  expect aimed == Shot { ..shot.straight_ball, angle: 96 }
}

test "a hook is aimed to allow for its turn" {
  oil = Pattern.long.fresh()
  target = Vector { x: each(-12.0, 0.0, 2.5), y: 720.0 }
  aimed = quickly_through(target, Shot { board: 18, angle: 0, speed: 17, spin: -300 }, oil)
  expect miss(aimed, target, oil).abs() < 0.6 and aimed.angle > 0
}

test "a place that's out of reach gets the widest angle" {
  aimed = quickly_through(Vector { x: -20.0, y: 24.0 }, shot.straight_ball, Pattern.house.fresh())
  expect aimed.angle == -400
}

test "a board that's out of a shot's reach gets no aim" {
  (fresh, opening) = (Pattern.house.fresh(), Pattern.house.opening_line)
  expect quickly_at(17.7, Shot { ..opening, angle: 0 }, fresh) == opening
  expect quickly_at(each(-1.0, 3.0, 41.0), opening, fresh) is none
}

test "the angle nearest the pocket is found even where the search by halves stops short of it" {
  (board, speed, spin, by_halves, nearest) =
    each((33, 22, 400, -88, -98), (11, 21, -425, 116, 110), (12, 18, -325, 172, 174))

  (hook, fresh) = (Shot { board, angle: 0, speed, spin }, Pattern.house.fresh())
  expect quickly_at(hook.pocket(), hook, fresh)?.angle == by_halves
  expect refined_at_pocket(hook, fresh) == Shot { ..hook, angle: nearest }
}

// slow/angles.stet does this for every board, speed and spin.
test "no angle on the slider ends nearer the pocket" (pattern: Pattern, line: Shot) {
  set_time_limit(120s)
  fresh = pattern.fresh()
  expect refined_at_pocket(line, fresh) == trials.best_of_every_angle(line, fresh)
}

test "the angle nearest any board is found, even far from where the search by halves stops" {
  (board, speed, spin, target, by_halves, nearest) =
    each((6, 22, -475, 21.7, 74, 90), (7, 22, -500, 20.7, 110, 98))

  (hook, fresh) = (Shot { board, angle: 0, speed, spin }, Pattern.house.fresh())
  expect quickly_at(target, hook, fresh)?.angle == by_halves
  expect exactly_at(target, hook, fresh) == Shot { ..hook, angle: nearest }
}

test "no angle is nearest to a board that's out of reach" {
  expect exactly_at(each(-1.0, 3.0, 41.0), Pattern.house.opening_line, Pattern.house.fresh())
    is none
}
