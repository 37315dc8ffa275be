// Finds the angle that sends a shot through a chosen place.
import ./ball { Run }
import ./lane
import ./oil { Oil }
import ./shot { Angle, Shot, angle_step, widest_angle }
import ./vector { Vector }

// The same shot, at the angle that passes nearest to `target` on this oil.
pub fn through(target: Vector, shot: Shot, oil: Oil) -> Shot {
  // Turning a shot to the right moves its line to the right, so the search can go by halves.
  var left = -widest_angle / angle_step, right = widest_angle / angle_step
  while right - left > 1 {
    middle = (left + right).floor_div(2)
    if miss(turned(shot, middle), target, oil) < 0.0 { left = middle } else { right = middle }
  }

  (to_left, to_right) = (turned(shot, left), turned(shot, right))
  is_left_nearer = miss(to_left, target, oil).abs() < miss(to_right, target, oil).abs()
  if is_left_nearer { to_left } else { to_right }
}

// The same shot, turned to come within half a board of this one at the head pin. It's none if that
// would take too much angle, or the gutter is in the way.
pub fn at_board(board: F64, shot: Shot, oil: Oil) -> Shot? {
  aimed = through(Vector { x: lane.x_of(board), y: lane.head_pin_y }, shot, oil)
  reached = try Run.of(aimed, oil).entry_board()
  if (reached - board).abs() <= 0.5 { aimed } else { none }
}

// The same shot, at the angle that ends nearest its pocket. It's none if that misses by more than
// half a board.
pub fn at_pocket(shot: Shot, oil: Oil) -> Shot? {
  claim if result is some(aimed) { aimed == Shot { ..shot, angle: aimed.angle } }
  claim if result is some(aimed) {
    Run.of(aimed, oil).entry_board() is some(board) and (board - shot.pocket()).abs() <= 0.5
  }

  // Where the oil thins toward the gutter, a wider angle can hook back farther, so the search by
  // halves may stop a few steps from the nearest. This goes on each way until the shot misses.
  found = try at_board(shot.pocket(), shot, oil)
  var best = found, least = try near_miss(found, shot.pocket(), oil)
  for step in [-angle_step, angle_step] {
    var tried = found
    while Angle.of(tried.angle + step) is some(angle) {
      tried.angle = angle
      missed_by = near_miss(tried, shot.pocket(), oil) else break
      if missed_by < least { (best, least) = (tried, missed_by) }
    }
  }

  best
}

// The same shot, at the angle that ends nearest a board. It's none if every angle misses by more
// than half a board. It tries them all, since a search by halves can go astray near the gutter.
pub fn nearest_to(board: F64, shot: Shot, oil: Oil) -> Shot? {
  claim if result is some(aimed) {
    aimed == Shot { ..shot, angle: aimed.angle } and aimed.angle % 2 == 0
  }

  claim if result is some(aimed) { ends_within(0.5, board, aimed, oil) }

  // If any angle on the slider comes within half a board, the result comes at least as near.
  claim every step in -200..=200 {
    if Run.of(Shot { ..shot, angle: 2 * step }, oil).entry_board() is some(reached)
        and (reached - board).abs() <= 0.5 {
      result is some(aimed) and ends_within((reached - board).abs(), board, aimed, oil)
    }
  }

  var best: (Shot, F64)? = none
  for steps in -widest_angle / angle_step..=widest_angle / angle_step {
    // `best` is the nearest of the angles tried so far, with how far it misses.
    invariant if best is some((aimed, least)) { near_miss(aimed, board, oil) == least }
    invariant every step in -200..steps {
      if near_miss(turned(shot, step), board, oil) is some(other) {
        best is some((_, least)) and least <= other
      }
    }

    tried = turned(shot, steps)
    missed_by = near_miss(tried, board, oil) else continue
    if best is some((_, least)) and least <= missed_by { continue }
    best = (tried, missed_by)
  }

  (try best).0
}

pub spec fn ends_within(boards: F64, target: F64, shot: Shot, oil: Oil) -> Bool {
  Run.of(shot, oil).entry_board() is some(reached) and (reached - target).abs() <= boards
}

// How many boards from this one a shot ends, if that's half a board or less.
fn near_miss(shot: Shot, board: F64, oil: Oil) -> F64? {
  missed_by = ((try Run.of(shot, oil).entry_board()) - board).abs()
  if missed_by <= 0.5 { missed_by } else { none }
}

fn turned(shot: Shot, steps: Int) -> Shot { Shot { ..shot, angle: steps * angle_step } }

fn miss(shot: Shot, target: Vector, oil: Oil) -> F64 { Run.of(shot, oil).x_at(target.y) - target.x }
