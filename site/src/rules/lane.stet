// The measurements of a regulation lane, in inches unless their names say otherwise.
import ./vector { Vector }

pub const boards = 39
pub const feet = 60

pub const half_width = 20.75
pub const board_width = 2.0 * half_width / 39.0
pub const gutter_width = 9.25
pub const head_pin_y = 720.0
pub const pit_y = 756.0

// The board between the head pin and the 3 pin, where a ball that hooks left strikes most often.
pub const pocket = 17.7

// Bowlers count boards from the right, so the middle one is 20.
pub type Board = Int where 1 <= it <= boards

// The foot of the lane that starts this far from the foul line.
pub type Foot = Int where 0 <= it < feet

pub fn x_of(board: F64) -> F64 { (20.0 - board) * board_width }
pub fn board_at(x: F64) -> F64 { 20.0 - x / board_width }
pub fn nearest_board(x: F64) -> Board { board_at(x).round().to_int_clamped(1, boards) }

// The square of one board by one foot that a place is in, if it's between the gutters and before
// the pins.
pub fn square_at(place: Vector) -> (Foot, Board)? {
  if place.x.abs() > half_width { return none }
  (try Foot.of(try (place.y / 12.0).floor().to_int()), nearest_board(place.x))
}

expect square_at(Vector { x: 0.0, y: 0.0 }) == some((0, 20))
expect square_at(Vector { x: 20.7, y: 719.0 }) == some((59, 1))
expect square_at(Vector { x: -1.0, y: 30.0 }) == some((2, 21))
expect square_at(Vector { x: 21.0, y: 30.0 }) is none
expect square_at(Vector { x: 0.0, y: 720.0 }) is none
