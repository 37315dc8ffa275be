// Setting up a shot by dragging on the lane.
import ./aiming
import ./draw/camera { Camera }
import ./gesture { Gesture }
import ./rules/lane
import ./rules/shot { Shot }
import ./rules/vector { Vector }
import ./session

// A drag that starts this near the foul line moves the ball. Any other aims it.
const ball_zone = 110.0

// A line can't be aimed at a place nearer than this, where a small move would swing it wildly.
const nearest_target = 120.0

type Handle = ball | aim

// `held` is none between drags.
pub type Drag { held: Gesture?, handle: Handle }

pub fn Drag.new() -> Drag { Drag { held: none, handle: :ball } }

fn place_of(event: PointerEvent) -> Vector {
  Camera(event.width, event.height, 0.0).place_at(event.x, event.y)
}

pub fn Drag.start(edit self, event: PointerEvent) {
  if not session.can_bowl or event.button != 0 or @held is not none { return }
  @held = Gesture(event)
  @handle = if place_of(event).y < ball_zone { :ball } else { :aim }
  @follow(event)
}

pub fn Drag.follow(self, event: PointerEvent) {
  if @held?.includes(event) != true { return }
  match @handle {
    :ball => aiming.set_line(Shot { ..aiming.line, board: lane.nearest_board(foul_line_x(event)) })
    :aim => {
      place = place_of(event)
      aiming.aim_at(Vector { ..place, y: max(place.y, nearest_target) })
    }
  }
}

fn foul_line_x(event: PointerEvent) -> F64 {
  middle = Camera(event.width, event.height, 0.0).see(Vector {})
  (event.x - middle.x) / middle.scale
}

pub fn Drag.end(edit self, event: PointerEvent, is_canceled: Bool) {
  gesture.end(edit @held, event, is_canceled)
}
