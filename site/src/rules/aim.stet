// Turns a shot to the angle that sends it somewhere, and leaves its board, speed and spin alone.
//
// To aim at a board, start with `exactly_at`, the one that's proved to find the nearest angle. The
// others are for callers that can't wait for its 401 rolls. They search by halves, in about a
// dozen, and may stop short of the nearest angle: where the oil thins toward the gutter, a wider
// angle can hook back farther. So putting one search in place of another changes answers.
import ./ball { Run }
import ./lane
import ./oil { Oil }
import ./shot { Angle, Shot, angle_step, widest_angle }
import ./vector { Vector }

// Aims at a board, level with the head pin, by trying every angle on the slider. It's none if they
// all miss by more than half a board.
pub fn exactly_at(board: F64, shot: Shot, oil: Oil) -> Shot? {
  claim if result is some(aimed) {
    aimed == Shot { ..shot, angle: aimed.angle } and aimed.angle % 2 == 0
  }

  claim if result is some(aimed) { ends_within(0.5, board, aimed, oil) }

  // If any angle on the slider comes within half a board, the result comes at least as near.
  claim every step in -200..=200 {
    if Run.of(Shot { ..shot, angle: 2 * step }, oil).entry_board() is some(reached)
        and (reached - board).abs() <= 0.5 {
      result is some(aimed) and ends_within((reached - board).abs(), board, aimed, oil)
    }
  }

  var best: (Shot, F64)? = none
  for steps in -widest_angle / angle_step..=widest_angle / angle_step {
    // `best` is the nearest of the angles tried so far, with how far it misses.
    invariant if best is some((aimed, least)) { near_miss(aimed, board, oil) == least }
    invariant every step in -200..steps {
      if near_miss(turned(shot, step), board, oil) is some(other) {
        best is some((_, least)) and least <= other
      }
    }

    tried = turned(shot, steps)
    missed_by = near_miss(tried, board, oil) else continue
    if best is some((_, least)) and least <= missed_by { continue }
    best = (tried, missed_by)
  }

  (try best).0
}

pub spec fn ends_within(boards: F64, target: F64, shot: Shot, oil: Oil) -> Bool {
  Run.of(shot, oil).entry_board() is some(reached) and (reached - target).abs() <= boards
}

// Aims at any place on the lane, such as a pin. It always gives a shot, however far that misses.
pub fn quickly_through(target: Vector, shot: Shot, oil: Oil) -> Shot {
  // Turning a shot to the right moves its line to the right, so the search can go by halves.
  var left = -widest_angle / angle_step, right = widest_angle / angle_step
  while right - left > 1 {
    middle = (left + right).floor_div(2)
    if miss(turned(shot, middle), target, oil) < 0.0 { left = middle } else { right = middle }
  }

  (to_left, to_right) = (turned(shot, left), turned(shot, right))
  is_left_nearer = miss(to_left, target, oil).abs() < miss(to_right, target, oil).abs()
  if is_left_nearer { to_left } else { to_right }
}

// Aims at a board, level with the head pin. It's none if the angle that it finds misses by more
// than half a board.
pub fn quickly_at(board: F64, shot: Shot, oil: Oil) -> Shot? {
  aimed = quickly_through(lane.entry_place(board), shot, oil)
  if near_miss(aimed, board, oil) is none { none } else { aimed }
}

// `quickly_at` for the shot's pocket, which then tries the angles on each side until they miss.
// Fresh line aims from all 39 boards at once, so it can't afford `exactly_at`. For the pocket on
// fresh oil this finds the same angle, which isn't proved, but which slow/angles.stet checks.
pub fn refined_at_pocket(shot: Shot, oil: Oil) -> Shot? {
  claim if result is some(aimed) { aimed == Shot { ..shot, angle: aimed.angle } }
  claim if result is some(aimed) {
    Run.of(aimed, oil).entry_board() is some(board) and (board - shot.pocket()).abs() <= 0.5
  }

  found = try quickly_at(shot.pocket(), shot, oil)
  var best = found, least = try near_miss(found, shot.pocket(), oil)
  for step in [-angle_step, angle_step] {
    var tried = found
    while Angle.of(tried.angle + step) is some(angle) {
      tried.angle = angle
      missed_by = near_miss(tried, shot.pocket(), oil) else break
      if missed_by < least { (best, least) = (tried, missed_by) }
    }
  }

  best
}

// How many boards from this one a shot ends, if that's half a board or less.
fn near_miss(shot: Shot, board: F64, oil: Oil) -> F64? {
  missed_by = ((try Run.of(shot, oil).entry_board()) - board).abs()
  if missed_by <= 0.5 { missed_by } else { none }
}

fn turned(shot: Shot, steps: Int) -> Shot { Shot { ..shot, angle: steps * angle_step } }

fn miss(shot: Shot, target: Vector, oil: Oil) -> F64 { Run.of(shot, oil).x_at(target.y) - target.x }
