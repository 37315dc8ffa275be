// A touch on the controls that turns out to be a scroll leaves the line as it was.
//
// The browser moves a slider as a finger lands on it, and cancels the pointer once it has decided
// to scroll, so the line is put back then. A slanting touch can go on moving the slider even after
// that, so the slider is ignored until the finger lifts.
import ./gesture { Gesture }

// The sliders share `first`, so that two fingers that scroll put back the line that the first one
// found. `is_scrolling` goes by a slider's label.
pub type Touches { first: Gesture?, is_scrolling: Map<Text, Bool> }

pub fn Touches.new() -> Touches { Touches { first: none, is_scrolling: Map() } }

fn can_scroll(event: PointerEvent) -> Bool { event.touch or event.pen }

// These two are for a pointer anywhere on the controls.
pub fn Touches.start(edit self, event: PointerEvent) {
  if can_scroll(event) and @first is none { @first = Gesture(event) }
}

pub fn Touches.end(edit self, event: PointerEvent, is_canceled: Bool) {
  gesture.end(edit @first, event, is_canceled)
}

// These three are for one slider.
pub fn Touches.cancel_on(edit self, slider: Str, event: PointerEvent) {
  @is_scrolling[slider] = can_scroll(event)
}

pub fn Touches.lift_from(edit self, slider: Str) { @is_scrolling[slider] = false }

pub fn Touches.may_move(self, slider: Str) -> Bool { @is_scrolling.get(slider) != true }
