// The pin deck, from the moment that the ball arrives until everything is still.
import random
import ./ball { Ball, Run }
import ./collision
import ./lane
import ./oil { Oil }
import ./pin { Pin }
import ./vector { Vector }

// The deck takes over from a Run here, before the ball can touch the head pin.
pub const arrival_y = lane.head_pin_y - 12.0

// A fast pin would pass through another in a whole tick.
const steps_a_tick = 5

// Everything has stopped long before this.
const most_ticks = 720

// However many pins are in its way, the ball rolls on to the pit at this many inches a second or
// more.
const least_pace = 48.0

// The pinsetter puts each pin up to this far from its spot, so no two racks fall quite alike.
const setting_error = 0.35

// `clatter` is the strength of all the blows in the latest tick.
pub data Deck { ball: Ball, pins: List<Pin>, clatter: F64 = 0.0 }

pub fn rack(standing: [pin.Number], edit rng: random.Rng) -> List<Pin> {
  claim result.map(it => it.number) == standing
  claim every it in result { not it.has_fallen and it.tilt == 0.0 }

  standing.map(number => {
    error = Vector { x: rng.float() * 2.0 - 1.0, y: rng.float() * 2.0 - 1.0 } * setting_error
    Pin { number, position: pin.spot(number) + error }
  })
}

// The deck at each tick, from `run`'s arrival.
pub type Crash { pub readonly decks: List<Deck> }
  claim @decks.size >= 1

pub fn Crash.of(run: Run, pins: [Pin], oil: Oil) -> Crash {
  // It starts from the run's own ball and the pins as they were set.
  claim identical(result.decks[0].ball, run.balls[run.tick_at(arrival_y)])
  claim identical(result.decks[0].pins, pins)

  // No pin is added, lost or stood up again.
  claim every next in 1..result.decks.size {
    all_follow(result.decks[next].pins, result.decks[next - 1].pins)
  }

  claim every later in result.decks { all_follow(later.pins, pins) }

  var deck = Deck { ball: run.balls[run.tick_at(arrival_y)], pins }
  var decks: List<Deck> = [deck]
  while not deck.is_still() and decks.size < most_ticks {
    deck.clatter = 0.0
    for _ in 0..steps_a_tick { deck.advance(oil, ball.tick / F64(steps_a_tick)) }
    decks.push(deck)
  }

  Crash { decks }
}

spec fn all_follow(later: [Pin], earlier: [Pin]) -> Bool {
  later.size == earlier.size and every at in 0..later.size { later[at].follows(earlier[at]) }
}

pub fn Crash.has_felled(self, number: pin.Number) -> Bool {
  claim result == any it in @decks[@decks.size - 1].pins { it.number == number and it.has_fallen }

  @decks[@decks.size - 1].pins.any(it => it.number == number and it.has_fallen)
}

pub fn Crash.survivors(self, standing: [pin.Number]) -> List<pin.Number> {
  standing.filter(number => not @has_felled(number))
}

fn Deck.is_still(self) -> Bool {
  @ball.position.y > lane.pit_y + 24.0 and @pins.all(it => it.is_still())
}

fn Deck.advance(edit self, oil: Oil, seconds: F64) {
  claim all_follow(@pins, old @pins)

  @ball.velocity.y = max(@ball.velocity.y, least_pace)
  @ball.advance(oil, seconds)
  for edit it in @pins { it.advance(seconds) }
  for first in 0..@pins.size {
    if @pins[first].is_in_pit() { continue }
    @clatter += collision.ball_and_pin(edit @ball, edit @pins[first])
    for second in first + 1..@pins.size {
      if @pins[second].is_in_pit() { continue }
      @clatter += @pins.edit_two(
        first,
        second,
        (edit a, edit b) => collision.two_pins(edit a, edit b),
      )
    }
  }
}
