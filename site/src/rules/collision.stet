// What happens when the ball meets a pin, or two pins meet.
import ./ball { Ball }
import ./pin { Pin }
import ./vector { Vector }

// In pounds.
const pin_mass = 3.5

// A fallen pin's resistance to being spun, in pounds times square inches.
const pin_inertia = pin_mass * 16.0

// The share of their closing speed with which two things part.
const bounce = 0.55

// The spin that a standing pin gets for each inch a second of a glancing blow, in radians a second.
const glancing_spin = 0.005

// The ball or a pin, as a rod with round ends. `give` is one over its mass.
data Body {
  position: Vector,
  velocity: Vector,
  radius: F64,
  give: F64,
  reach: Vector = Vector {},
  spin: F64 = 0.0,
}

// `impulse` acts on the second body, and its opposite on the first. `glance` is how fast the first
// was sliding past the second.
data Blow { point: Vector, impulse: Vector, glance: F64 }

// Each of these returns the strength of the blow, which is 0 if there wasn't one.
pub fn ball_and_pin(edit bowled: Ball, edit struck: Pin) -> F64 {
  claim if (old bowled).is_in_gutter() { identical(struck, old struck) }

  if bowled.is_in_gutter() or not are_close(bowled.position, struck.position) { return 0.0 }
  Ball { position, velocity, heft, .. } = bowled
  body = Body { position, velocity, radius: ball.radius, give: 1.0 / heft }
  blow = blow_between(body, body_of(struck)) else return 0.0
  bowled.velocity -= blow.impulse / heft
  receive(edit struck, blow)
  blow.impulse.length()
}

pub fn two_pins(edit first: Pin, edit second: Pin) -> F64 {
  if not are_close(first.position, second.position) { return 0.0 }
  blow = blow_between(body_of(first), body_of(second)) else return 0.0
  receive(edit first, Blow { ..blow, impulse: blow.impulse * -1.0 })
  receive(edit second, blow)
  blow.impulse.length()
}

// Nothing can touch from farther apart than two fallen pins that lie end to end.
fn are_close(a: Vector, b: Vector) -> Bool {
  farthest = 2.0 * (pin.full_reach + pin.radius)
  (a - b).dot(a - b) < farthest * farthest
}

fn body_of(it: Pin) -> Body {
  Pin { position, velocity, spin, .. } = it
  Body { position, velocity, radius: it.girth(), give: 1.0 / pin_mass, reach: it.reach(), spin }
}

fn receive(edit struck: Pin, blow: Blow) {
  struck.velocity += blow.impulse / pin_mass
  struck.spin += if struck.has_fallen {
    (blow.point - struck.position).cross(blow.impulse) / pin_inertia
  } else {
    blow.glance * glancing_spin
  }
}

// There's no blow unless the two overlap and are closing.
fn blow_between(a: Body, b: Body) -> Blow? {
  (on_a, on_b) = nearest_points(a, b)
  if (on_b - on_a).length() > a.radius + b.radius { return none }
  normal = (on_b - on_a).with_length(1.0)
  approach = a.velocity_at(on_a) - b.velocity_at(on_b)
  closing = approach.dot(normal)
  if closing <= 0.0 { return none }

  strength = (1.0 + bounce) * closing / (a.give_at(on_a, normal) + b.give_at(on_b, normal))
  Blow {
    point: on_a + normal * a.radius,
    impulse: normal * strength,
    glance: approach.cross(normal),
  }
}

// Going back and forth between two rods closes in on the points where they're nearest.
fn nearest_points(a: Body, b: Body) -> (Vector, Vector) {
  var on_a = a.position, on_b = b.position
  for _ in 0..3 {
    on_a = a.nearest_to(on_b)
    on_b = b.nearest_to(on_a)
  }

  (on_a, on_b)
}

fn Body.nearest_to(self, place: Vector) -> Vector {
  if @reach == Vector {} { return @position }
  @position + @reach * ((place - @position).dot(@reach) / @reach.dot(@reach)).clamp(-1.0, 1.0)
}

fn Body.velocity_at(self, place: Vector) -> Vector {
  arm = place - @position
  @velocity + Vector { x: -arm.y, y: arm.x } * @spin
}

// A rod gives way more easily at its end, where a push also turns it.
fn Body.give_at(self, place: Vector, direction: Vector) -> F64 {
  @give + (place - @position).cross(direction).powi(2) / pin_inertia
}

test "a head-on blow keeps the momentum, and parts the two at 55% of their closing speed" {
  var bowled = Ball {
    position: Vector {},
    velocity: Vector { y: 200.0 },
    roll: Vector {},
    heft: 14.0,
  }

  var struck = Pin { number: 1, position: Vector { y: 6.6 } }
  expect ball_and_pin(edit bowled, edit struck) > 0.0
  expect (14.0 * bowled.velocity.y + 3.5 * struck.velocity.y).is_near(2800.0, 0.001)
  expect (struck.velocity.y - bowled.velocity.y).is_near(110.0, 0.001)
  expect ball_and_pin(edit bowled, edit struck) == 0.0
}

test "a fallen pin reaches farther than one that stands" {
  var sliding = Pin { number: 1, position: Vector {}, velocity: Vector { x: 50.0 } }
  var struck = Pin { number: 2, position: Vector { x: 8.5 } }
  expect two_pins(edit sliding, edit struck) == 0.0
  (sliding.has_fallen, sliding.tilt) = (true, 1.57)
  expect two_pins(edit sliding, edit struck) > 0.0 and struck.velocity.x > 0.0
}

test "two pins that meet keep their momentum, and part" (
  bearing: u8,
  heading: u8,
  tilts: (Bool, Bool),
) {
  way = Vector { x: F64(bearing).cos(), y: F64(bearing).sin() }
  var first = Pin { number: 1, position: Vector {}, velocity: way * 100.0, heading: F64(heading) }
  var second = Pin { number: 2, position: way * 3.0, heading: F64(heading) }
  if tilts.0 { (first.has_fallen, first.tilt) = (true, 0.2) }
  if tilts.1 { (second.has_fallen, second.tilt) = (true, 0.2) }
  expect two_pins(edit first, edit second) > 0.0
  expect (first.velocity + second.velocity - way * 100.0).length() < 1e-9
  expect two_pins(edit first, edit second) == 0.0
}
