// Setting up a shot by dragging on the lane or a slider.
import ./aiming
import ./draw/camera { Camera }
import ./rules/lane
import ./rules/lines { Lines }
import ./rules/shot { Shot }
import ./rules/vector { Vector }
import ./session

// A drag that starts this near the foul line moves the ball. Any other aims it.
const ball_zone = 110.0

// A line can't be aimed at a place nearer than this, where a small move would swing it wildly.
const nearest_target = 120.0

type Handle = ball | aim | slider
pub type Drag { pointer: Int, handle: Handle, before: Lines, balls_bowled: Size }

fn Drag.new(event: PointerEvent, handle: Handle) -> Drag {
  Drag {
    pointer: event.id,
    handle,
    before: aiming.player_lines,
    balls_bowled: session.game.deliveries.size,
  }
}

fn place_of(event: PointerEvent) -> Vector {
  Camera(event.width, event.height, 0.0).place_at(event.x, event.y)
}

pub fn start(edit drag: Drag?, event: PointerEvent) {
  if not session.can_bowl or event.button != 0 or drag is not none { return }
  drag = Drag(event, if place_of(event).y < ball_zone { :ball } else { :aim })
  follow(drag, event)
}

// The browser moves a slider as a finger lands on it, and cancels the touch if it turns out to be
// a scroll.
pub fn start_on_slider(edit drag: Drag?, event: PointerEvent) {
  if (event.touch or event.pen) and drag is none { drag = Drag(event, :slider) }
}

// A drag belongs to one pointer, and to the ball that it began on.
fn held_by(drag: Drag?, event: PointerEvent) -> Drag? {
  held = try drag
  if held.pointer == event.id and held.balls_bowled == session.game.deliveries.size {
    held
  } else {
    none
  }
}

pub fn follow(drag: Drag?, event: PointerEvent) {
  held = held_by(drag, event) else return
  if held.handle == Handle.ball {
    aiming.set_line(Shot { ..aiming.line, board: lane.nearest_board(foul_line_x(event)) })
  } else {
    place = place_of(event)
    aiming.aim_at(Vector { ..place, y: max(place.y, nearest_target) })
  }
}

fn foul_line_x(event: PointerEvent) -> F64 {
  middle = Camera(event.width, event.height, 0.0).see(Vector {})
  (event.x - middle.x) / middle.scale
}

pub fn end(edit drag: Drag?, event: PointerEvent, is_canceled: Bool) {
  if is_canceled and held_by(drag, event) is some(held) { aiming.put_back(held.before) }
  if drag?.pointer == event.id { drag = none }
}
