// Finds the angle that sends a shot through a chosen place.
import ./ball { Run }
import ./lane
import ./oil { Oil }
import ./shot { Shot, angle_step, widest_angle }
import ./vector { Vector }

// The same shot, at the angle that passes nearest to `target` on this oil.
pub fn through(target: Vector, shot: Shot, oil: Oil) -> Shot {
  // Turning a shot to the right moves its line to the right, so the search can go by halves.
  var left = -widest_angle / angle_step, right = widest_angle / angle_step
  while right - left > 1 {
    middle = (left + right).floor_div(2)
    if miss(turned(shot, middle), target, oil) < 0.0 { left = middle } else { right = middle }
  }

  (to_left, to_right) = (turned(shot, left), turned(shot, right))
  is_left_nearer = miss(to_left, target, oil).abs() < miss(to_right, target, oil).abs()
  if is_left_nearer { to_left } else { to_right }
}

// The same shot, turned to come within half a board of this one at the head pin. It's none if that
// would take too much angle, or the gutter is in the way.
pub fn at_board(board: F64, shot: Shot, oil: Oil) -> Shot? {
  aimed = through(Vector { x: lane.x_of(board), y: lane.head_pin_y }, shot, oil)
  reached = try Run.of(aimed, oil).entry_board()
  if (reached - board).abs() <= 0.5 { aimed } else { none }
}

fn turned(shot: Shot, steps: Int) -> Shot { Shot { ..shot, angle: steps * angle_step } }

fn miss(shot: Shot, target: Vector, oil: Oil) -> F64 { Run.of(shot, oil).x_at(target.y) - target.x }
