// How a ball skids, hooks and rolls. Friction works against the slip between the ball and the lane,
// so a ball that spins sideways holds its line on oil, and turns where the boards are dry.
import math { tau }
import ./lane { Board }
import ./oil { Oil, full_coat }
import ./shot { Shot }
import ./vector { Vector }

pub const radius = 4.25

// The seconds from one ball of a Run to the next.
pub const tick = 1.0 / 120.0

const gravity = 386.0
const inches_a_second_per_mph = 17.6

// The share of the ball's speed that's already forward roll when it leaves the hand.
const forward_roll = 0.3

// The share of its spin that turns it across the lane, given the tilt of its axis.
const side_roll = 0.65

// Friction spins up a solid sphere this many times faster than it slows it.
const spin_up = 2.5

// The pins knock aside a ball with no spin, and one that bites drives through them, so it meets
// them as if it weighed more. The gain goes by the square of its bite, so that a ball can't strike
// often without also feeling the oil. These are in pounds.
const plain_heft = 7.0
const heft_per_bite = 0.03
const most_heft = 20.0

// The coefficient of friction, in thousandths.
pub type Grip = Int where 20 <= it <= 220

pub fn grip_on(drops: Int) -> Grip {
  claim if drops == 0 { result == 220 }
  claim if drops >= full_coat { result == 20 }

  dryness = full_coat - drops.clamp(0, full_coat)
  20 + 200 * cube(dryness) / cube(full_coat)
}

fn cube(n: Int) -> Int { n * n * n }

pub proof fn more_oil_never_grips_more(less: Int, more: Int) {
  require less <= more
  claim grip_on(more) <= grip_on(less)

  spec wetter = full_coat - more.clamp(0, full_coat)
  spec drier = full_coat - less.clamp(0, full_coat)
  prove wetter * wetter * wetter <= drier * drier * wetter <= drier * drier * drier
}

// `roll` is the velocity at which the ball would roll without slipping, given how it's turning.
// `heft` is the weight with which it meets the pins. `grip` is what it had in its latest step.
pub data Ball { position: Vector, velocity: Vector, roll: Vector, heft: F64, grip: Grip = 20 }

pub fn Ball.released(shot: Shot) -> Ball {
  claim result.position.y == 0.0 and lane.is_on_board(result.position.x, shot.board)

  heading = (F64(shot.angle) / 100.0).to_radians()
  speed = F64(shot.speed) * inches_a_second_per_mph
  velocity = Vector { x: heading.sin(), y: heading.cos() } * speed
  side_speed = F64(shot.spin) / 60.0 * tau * radius * side_roll
  sideways = Vector { x: heading.cos(), y: -heading.sin() } * side_speed
  position = Vector { x: lane.x_of(F64(shot.board)) }
  heft = min(plain_heft + heft_per_bite * shot.bite().powi(2), most_heft)
  Ball { position, velocity, roll: velocity * forward_roll + sideways, heft }
}

pub fn Ball.is_in_gutter(self) -> Bool { @position.x.abs() > lane.half_width }

pub fn Ball.advance(edit self, oil: Oil, seconds: F64) {
  claim @grip == grip_on(oil.beneath(old @position))

  @grip = grip_on(oil.beneath(@position))
  if @is_in_gutter() { @settle_in_gutter(seconds) } else { @rub(seconds) }
  @position += @velocity * seconds
}

fn Ball.rub(edit self, seconds: F64) {
  slip = @roll - @velocity
  friction = F64(@grip) / 1000.0 * gravity * seconds

  // Friction stops once the slip is gone, and never reverses it.
  push = slip.with_length(min(friction, slip.length() / (1.0 + spin_up)))
  @velocity += push
  @roll -= push * spin_up
}

// A ball in the gutter slides to the bottom of it, and never climbs out.
fn Ball.settle_in_gutter(edit self, seconds: F64) {
  bottom = (lane.half_width + lane.gutter_width / 2.0).copysign(@position.x)
  @position.x += (bottom - @position.x) * min(seconds * 14.0, 1.0)
  @velocity.x = 0.0
  @roll = @velocity
}

// `advance` in a form that a claim can call.
pub fn Ball.advanced(self, oil: Oil, seconds: F64) -> Ball {
  var next = self
  next.advance(oil, seconds)
  next
}

// Of all the oil, only what's beneath the ball has any effect on it.
pub proof fn only_the_oil_beneath_matters(ball: Ball, oil: Oil, other: Oil, seconds: F64) {
  require oil.beneath(ball.position) == other.beneath(ball.position)
  claim identical(ball.advanced(oil, seconds), ball.advanced(other, seconds))
}

// Friction pushes a slipping ball toward its roll, by its grip times gravity. The push is less only
// where less is enough to end the slip, which for a solid sphere is two sevenths of it.
pub proof fn friction_is_the_grip(ball: Ball, oil: Oil, seconds: F64) {
  require ball.is_in_range() and not ball.is_in_gutter() and 0.0 <= seconds <= tick
  require (ball.roll - ball.velocity).length() >= 0.001

  spec slip = ball.roll - ball.velocity
  spec after = ball.advanced(oil, seconds)
  spec grip = F64(grip_on(oil.beneath(ball.position))) / 1000.0
  spec push = min(grip * 386.0 * seconds, slip.length() * 2.0 / 7.0)
  claim (after.velocity.x - ball.velocity.x - push * slip.x / slip.length()).abs() <= 1e-9
  claim (after.velocity.y - ball.velocity.y - push * slip.y / slip.length()).abs() <= 1e-9

  // Its path follows the new velocity.
  claim identical(after.position, ball.position + after.velocity * seconds)
}

// A proof about rounding needs some limit. This one is 57 mph, which no shot comes near.
fn Ball.is_in_range(self) -> Bool {
  @velocity.x.abs() <= 1000.0
    and @velocity.y.abs() <= 1000.0
    and @roll.x.abs() <= 1000.0
    and @roll.y.abs() <= 1000.0
}

// A ball at each tick from the foul line to the pit, as it would go if there were no pins.
pub type Run { pub readonly balls: List<Ball> }
  claim @balls.size >= 1

pub fn Run.of(shot: Shot, oil: Oil) -> Run {
  claim identical(result.balls[0], Ball.released(shot))
  claim every next in 1..result.balls.size {
    identical(result.balls[next], result.balls[next - 1].advanced(oil, tick))
  }

  claim every next in 1..result.balls.size {
    result.balls[next].grip == grip_on(oil.beneath(result.balls[next - 1].position))
  }

  claim not (result.balls[result.balls.size - 1].position.y < lane.pit_y)

  var ball = Ball.released(shot), balls: List<Ball> = [ball]
  while ball.position.y < lane.pit_y {
    ball.advance(oil, tick)
    balls.push(ball)
  }

  Run { balls }
}

// The position in `balls` of the first that has come this far, or else of the last.
pub fn Run.tick_at(self, y: F64) -> Size {
  min(@balls.partition_point(ball => ball.position.y < y), @balls.size - 1)
}

pub fn Run.x_at(self, y: F64) -> F64 {
  after = @tick_at(y)
  if after == 0 { return @balls[0].position.x }
  (from, to) = (@balls[after - 1].position, @balls[after].position)
  from.x + (to.x - from.x) * (y - from.y) / (to.y - from.y)
}

// The board that the ball is on as it draws level with the head pin, or none if it's in the gutter.
pub fn Run.entry_board(self) -> F64? {
  x = @x_at(lane.head_pin_y)
  if x.abs() > lane.half_width { none } else { lane.board_at(x) }
}

// Where the ball is at each tick, until it reaches the head pin or drops into the gutter.
pub fn Run.path(self) -> List<Vector> {
  var places = List<Vector>()
  for ball in @balls[..@tick_at(lane.head_pin_y)] {
    places.push(ball.position)
    if ball.is_in_gutter() { break }
  }

  places
}

// The board under the ball at each foot, until it reaches the pins or drops into the gutter.
pub fn Run.track(self) -> List<Board> {
  claim 1 <= result.size <= lane.feet

  // The first foot goes by where the ball starts, and each other by where it is halfway along.
  claim every foot, board in result {
    x = @x_at(if foot == 0 { 0.0 } else { F64(foot) * 12.0 + 6.0 })
    if x.abs() <= lane.half_width { lane.is_on_board(x, board) }
  }

  claim every foot in 1..result.size { not (@x_at(F64(foot) * 12.0 + 6.0).abs() > lane.half_width) }
  claim result.size == lane.feet or @x_at(F64(result.size) * 12.0 + 6.0).abs() > lane.half_width

  var track: List<Board> = [lane.nearest_board(@x_at(0.0))]
  for foot in 1..lane.feet {
    x = @x_at(F64(foot) * 12.0 + 6.0)
    if x.abs() > lane.half_width { break }
    track.push(lane.nearest_board(x))
  }

  track
}
