// A press that may change the player's line, and that's undone if the browser cancels it.
import ./aiming
import ./rules/lines { Lines }
import ./session

pub type Gesture { pointer: Int, before: Lines, balls_bowled: Size }

pub fn Gesture.new(event: PointerEvent) -> Gesture {
  Gesture {
    pointer: event.id,
    before: aiming.player_lines,
    balls_bowled: session.game.deliveries.size,
  }
}

// A gesture belongs to one pointer, and to the ball that it began on.
pub fn Gesture.includes(self, event: PointerEvent) -> Bool {
  @pointer == event.id and @balls_bowled == session.game.deliveries.size
}

pub fn end(edit gesture: Gesture?, event: PointerEvent, is_canceled: Bool) {
  if is_canceled and gesture is some(held) and held.includes(event) { aiming.put_back(held.before) }
  if gesture?.pointer == event.id { gesture = none }
}
