// Finds the angle that sends a shot through a chosen place.
import ./ball { Run }
import ./lane
import ./oil { Oil }
import ./shot { Angle, Shot, angle_step, widest_angle }
import ./vector { Vector }

// The same shot, at the angle that passes nearest to `target` on this oil.
pub fn through(target: Vector, shot: Shot, oil: Oil) -> Shot {
  // Turning a shot to the right moves its line to the right, so the search can go by halves.
  var left = -widest_angle / angle_step, right = widest_angle / angle_step
  while right - left > 1 {
    middle = (left + right).floor_div(2)
    if miss(turned(shot, middle), target, oil) < 0.0 { left = middle } else { right = middle }
  }

  (to_left, to_right) = (turned(shot, left), turned(shot, right))
  is_left_nearer = miss(to_left, target, oil).abs() < miss(to_right, target, oil).abs()
  if is_left_nearer { to_left } else { to_right }
}

// The same shot, turned to come within half a board of this one at the head pin. It's none if that
// would take too much angle, or the gutter is in the way.
pub fn at_board(board: F64, shot: Shot, oil: Oil) -> Shot? {
  aimed = through(Vector { x: lane.x_of(board), y: lane.head_pin_y }, shot, oil)
  reached = try Run.of(aimed, oil).entry_board()
  if (reached - board).abs() <= 0.5 { aimed } else { none }
}

// The same shot, at the angle that ends nearest its pocket. It's none if that misses by more than
// half a board.
pub fn at_pocket(shot: Shot, oil: Oil) -> Shot? {
  claim if result is some(aimed) { aimed == Shot { ..shot, angle: aimed.angle } }
  claim if result is some(aimed) {
    Run.of(aimed, oil).entry_board() is some(board) and (board - shot.pocket()).abs() <= 0.5
  }

  // Where the oil thins toward the gutter, a wider angle can hook back farther, so the search by
  // halves may stop a few steps from the nearest. This goes on each way until the shot misses.
  found = try at_board(shot.pocket(), shot, oil)
  var best = found, least = try pocket_miss(found, oil)
  for step in [-angle_step, angle_step] {
    var tried = found
    while Angle.of(tried.angle + step) is some(angle) {
      tried.angle = angle
      missed_by = pocket_miss(tried, oil) else break
      if missed_by < least { (best, least) = (tried, missed_by) }
    }
  }

  best
}

// How many boards from its pocket a shot ends, if that's half a board or less.
fn pocket_miss(shot: Shot, oil: Oil) -> F64? {
  missed_by = ((try Run.of(shot, oil).entry_board()) - shot.pocket()).abs()
  if missed_by <= 0.5 { missed_by } else { none }
}

fn turned(shot: Shot, steps: Int) -> Shot { Shot { ..shot, angle: steps * angle_step } }

fn miss(shot: Shot, target: Vector, oil: Oil) -> F64 { Run.of(shot, oil).x_at(target.y) - target.x }
