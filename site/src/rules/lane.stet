// The measurements of a regulation lane, in inches unless their names say otherwise.
import ./vector { Vector }

pub const boards = 39
pub const feet = 60

pub const half_width = 20.75
pub const board_width = 2.0 * half_width / 39.0
pub const gutter_width = 9.25
pub const head_pin_y = 720.0
pub const pit_y = 756.0

// The board between the head pin and the 3 pin, where a ball that hooks left strikes most often.
pub const pocket = 17.7

// Bowlers count boards from the right, so the middle one is 20.
pub type Board = Int where 1 <= it <= boards

// The foot of the lane that starts this far from the foul line.
pub type Foot = Int where 0 <= it < feet

pub fn x_of(board: F64) -> F64 { (20.0 - board) * board_width }
pub fn board_at(x: F64) -> F64 { 20.0 - x / board_width }

// The place on a board that's level with the head pin, where a ball's line is measured.
pub fn entry_place(board: F64) -> Vector { Vector { x: x_of(board), y: head_pin_y } }

pub fn nearest_board(x: F64) -> Board {
  claim if x.abs() <= half_width { is_on_board(x, result) }

  board_at(x).round().to_int_clamped(1, boards)
}

// Room for rounding, in the claims.
const hair = 1e-9

// The 39 boards share the lane's 41.5 inches, counting from its right edge.
pub spec fn is_on_board(x: F64, board: Board) -> Bool {
  F64(board - 1) * (41.5 / 39.0) - hair <= 20.75 - x <= F64(board) * (41.5 / 39.0) + hair
}

// The square of one board by one foot that a place is in, if it's between the gutters and before
// the pins.
pub fn square_at(place: Vector) -> (Foot, Board)? {
  claim if place.x.abs() <= half_width and 0.0 <= place.y <= head_pin_y - hair {
    result is not none
  }

  claim if place.x.abs() > half_width or place.y >= head_pin_y { result is none }
  claim if result is some((foot, _)) {
    F64(foot) * 12.0 - hair <= place.y <= F64(foot + 1) * 12.0 + hair
  }

  claim if result is some((_, board)) and place.x.abs() <= half_width {
    is_on_board(place.x, board)
  }

  if place.x.abs() > half_width { return none }
  (try Foot.of(try (place.y / 12.0).floor().to_int()), nearest_board(place.x))
}

expect square_at(Vector { x: 0.0, y: 0.0 }) == some((0, 20))
expect square_at(Vector { x: 20.7, y: 719.0 }) == some((59, 1))
expect square_at(Vector { x: -1.0, y: 30.0 }) == some((2, 21))
expect square_at(Vector { x: 21.0, y: 30.0 }) is none
expect square_at(Vector { x: 0.0, y: 720.0 }) is none
