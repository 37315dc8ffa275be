// Shows a ball's film in time with the screen. session.stet says which ball, and when.
import ./playback { Playback, Stretch }
import ./rules/ball
import ./sound

// How long the fallen pins stay in view.
const linger_seconds = 1.0

// The ball that's being shown, and how far it has got.
pub var playing: Playback? = none
pub var tick = 0

// This falls from 1 to 0 as the camera returns from the pins.
pub var lingering_zoom = 0.0

// While this is set, nothing here takes any time or makes a sound.
var is_skipping = false

pub fn set_skipping(skips: Bool) { @is_skipping = skips }

// Shows a ball until its pins have stopped, and leaves them in view.
pub fn show(shown: Playback) {
  (@playing, @tick) = (shown, 0)
  for stretch in shown.stretches() { await show_stretch(shown, stretch) }
}

fn show_stretch(shown: Playback, stretch: Stretch) {
  ticks = F64(stretch.to - stretch.from)
  await animate(ticks * ball.tick / stretch.pace, share => {
    next = stretch.from + (ticks * share).round().to_int_clamped()
    if not @is_skipping { sound.play(shown.noises(@tick, next)) }
    @tick = next
  })
}

// Waits over the fallen pins, and then takes the ball away.
pub fn linger() {
  await animate(linger_seconds, _ => {})
  @playing = none
}

pub fn pull_back() {
  await animate(0.55, share => @lingering_zoom = playback.ease(1.0 - share))
}

pub fn clear() { (@playing, @lingering_zoom) = (none, 0.0) }

// Calls `draw` on each frame with the share of `seconds` that has passed, from 0 to 1.
fn animate(seconds: F64, draw: fn(F64)) {
  var passed = 0.0, last_frame: F64? = none
  while passed < seconds and not @is_skipping {
    draw(passed / seconds)
    now = await Window.next_frame()

    // A hidden tab gets no frames, so a long gap counts as a short one.
    passed += min(now - (last_frame else now), 250.0) / 1000.0
    last_frame = now
  }

  draw(1.0)
}
