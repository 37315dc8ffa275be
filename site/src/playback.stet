// A ball's result is settled as it leaves the hand. This shows it afterward, a tick at a time.
import ./draw/colors
import ./draw/scene { Scene }
import ./draw/sphere { Sphere }
import ./rules/ball { Ball, Run }
import ./rules/deck { Deck }
import ./rules/game { Delivery, Film }
import ./rules/lane
import ./rules/vector { Vector }

// At its real rate, the ball's spin would blur from one frame to the next.
const shown_spin = 0.4

// The pins fly in slow motion for this many ticks.
const slow_ticks = 44
const slow_pace = 0.4

// `number` is the ball's position among the game's deliveries. `dots` is the line that the player
// was shown, and is empty for the rival.
pub data Playback { number: Size, delivery: Delivery, film: Film, dots: List<Vector> }

// A stretch of the film, and how fast to show it.
pub data Stretch { from: Int, to: Int, pace: F64 }

pub fn Playback.stretches(self) -> List<Stretch> {
  // The rival's balls are shown faster than life, since the player is waiting.
  pace = if @delivery.bowler == :you { 1.0 } else { 1.6 }
  slow_end = @arrival() + if @delivery.felled() == 0 { 0 } else { slow_ticks }
  [
    Stretch { from: 0, to: @arrival(), pace },
    Stretch { from: @arrival(), to: min(slow_end, @end()), pace: pace * slow_pace },
    Stretch { from: min(slow_end, @end()), to: @end(), pace: pace * 1.2 },
  ]
}

fn Playback.arrival(self) -> Int { @film.run.tick_at(deck.arrival_y) }

// The tick at which the last pin stops.
fn Playback.end(self) -> Int { @arrival() + @film.crash.decks.size - 1 }

fn Playback.deck_at(self, tick: Int) -> read Deck {
  @film.crash.decks[tick.clamp(@arrival(), @end()) - @arrival()]
}

fn Playback.ball_at(self, tick: Int) -> Ball {
  if tick < @arrival() { @film.run.balls[tick] } else { @deck_at(tick).ball }
}

// The camera hangs back while the ball skids, and catches up as it reaches the pins.
pub fn Playback.zoom_at(self, tick: Int) -> F64 {
  ease(min(@ball_at(tick).position.y / 780.0, 1.0).powi(2))
}

pub fn ease(share: F64) -> F64 { share * share * (3.0 - 2.0 * share) }

pub fn Playback.scene_at(self, tick: Int) -> Scene {
  (bowler, now) = (@delivery.bowler, @ball_at(tick))
  so_far = @film.run.balls[..min(tick, @arrival())]
  turned = so_far.sum(it => it.roll.length()) * ball.tick / ball.radius
  Scene {
    pins: @deck_at(tick).pins,
    ball: Sphere { bowler, position: now.position, roll: now.roll, turned: turned * shown_spin },
    dots: @dots,
    trail: so_far.map(it => it.position),
    trail_color: colors.of(bowler, 38),
    is_aiming: tick == 0,
  }
}

// How loud each sound is, from 0 to 1.
pub data Noises { rumble: F64, clatter: F64 }

// A rumble starts this many ticks after the last, however often the screen is drawn.
const rumble_ticks = 10

// The sounds that start as the film moves on from one tick to another.
pub fn Playback.noises(self, from: Int, to: Int) -> Noises {
  is_rumbling = from < @arrival() and from / rumble_ticks < to / rumble_ticks
  var blows = 0.0
  for tick in max(from, @arrival())..to { blows += @deck_at(tick + 1).clatter }
  Noises {
    rumble: if is_rumbling { 1.0 - 0.5 * F64(from) / F64(@arrival()) } else { 0.0 },
    clatter: min((blows / 1200.0).sqrt(), 1.0),
  }
}

// A run as a line on the lane, up to the head pin.
pub fn line_of(run: Run) -> List<Vector> {
  // It ends level with the head pin, on the board that the pin map and the coach go by.
  claim result.last() is some(last) and last.y == lane.head_pin_y
  claim if result.last() is some(last) and run.entry_board() is some(board) {
    identical(lane.board_at(last.x), board)
  }

  end = Vector { x: run.x_at(lane.head_pin_y), y: lane.head_pin_y }
  run.balls[..run.tick_at(lane.head_pin_y)].map(it => it.position) + [end]
}
