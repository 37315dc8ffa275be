// One pin. From above it's a disc while it stands, and it stretches into a spinning rod as it
// falls.
import math { pi }
import ./lane
import ./vector { Vector }

pub const radius = 2.38

// How far a fallen pin's rod runs each way from its middle.
pub const full_reach = 5.0

const fallen_radius = 1.6

const flat = pi / 2.0
const spacing = 12.0

// A pin that's knocked more slowly than this, in inches a second, slides and stays up.
const toppling_speed = 14.0

// The least rate at which a pin falls, in radians a second.
const fall_rate = 2.8

// How fast the deck slows a pin's slide and its spin, each second.
const slide_drag = 150.0
const spin_drag = 14.0

// The side walls stand just beyond the gutters, and give back this share of a pin's speed.
const wall_x = lane.half_width + lane.gutter_width
const wall_bounce = 0.1

pub type Number = Int where 1 <= it <= 10

pub const all: List<Number> = [1, 2, 3, 4, 5, 6, 7, 8, 9, 10]

// The head pin is 1, and each row behind it is numbered from the left.
pub fn spot(number: Number) -> Vector {
  row = [1, 3, 6].count(last => number > last)
  column = number - 1 - row * (row + 1) / 2
  Vector {
    x: (F64(column) - F64(row) / 2.0) * spacing,
    y: lane.head_pin_y + F64(row) * spacing * (0.75).sqrt(),
  }
}

// `heading` is the way that its head points, and `tilt` is how far it leans. Both are in radians.
pub data Pin {
  number: Number,
  position: Vector,
  velocity: Vector = Vector {},
  heading: F64 = 0.0,
  spin: F64 = 0.0,
  tilt: F64 = 0.0,
  has_fallen: Bool = false,
}

pub fn Pin.axis(self) -> Vector { Vector { x: @heading.cos(), y: @heading.sin() } }

// From the pin's middle to the head end of its rod.
pub fn Pin.reach(self) -> Vector { @axis() * (full_reach * @tilt.sin()) }

// The radius of its rod. A fallen pin is mostly neck, so it's slimmer than a standing pin's belly.
pub fn Pin.girth(self) -> F64 { radius + (fallen_radius - radius) * @tilt / flat }

pub fn Pin.is_in_pit(self) -> Bool { @position.y > lane.pit_y + radius }

pub fn Pin.is_still(self) -> Bool {
  @is_in_pit() or (@velocity == Vector {} and @spin == 0.0 and (@tilt == flat or not @has_fallen))
}

// It's the same pin at a later time. It hasn't got up again, and hasn't leaned unless it has
// fallen.
pub spec fn Pin.follows(self, earlier: Pin) -> Bool {
  @number == earlier.number
    and (@has_fallen or (not earlier.has_fallen and identical(@tilt, earlier.tilt)))
}

pub fn Pin.advance(edit self, seconds: F64) {
  claim @follows(old self)

  speed = @velocity.length()
  is_off_deck = @position.x.abs() > lane.half_width or @position.y > lane.pit_y
  if not @has_fallen and (speed > toppling_speed or is_off_deck) {
    @has_fallen = true
    @heading = @velocity.y.atan2(@velocity.x)
  }

  if @has_fallen {
    @tilt = min(@tilt + (fall_rate + speed / 60.0) * seconds, flat)
  }

  @position += @velocity * seconds
  @heading += @spin * seconds
  @velocity = @velocity.with_length(max(speed - slide_drag * seconds, 0.0))
  @spin = max(@spin.abs() - spin_drag * seconds, 0.0).copysign(@spin)
  @bounce_off_wall()
}

fn Pin.bounce_off_wall(edit self) {
  if @position.x.abs() > wall_x - radius and @position.x * @velocity.x > 0.0 {
    @velocity.x *= -wall_bounce
    @spin = -@spin
  }
}

expect spot(1) == Vector { x: 0.0, y: 720.0 }
expect all.map(number => spot(number).x) == [0, -6, 6, -12, 0, 12, -18, -6, 6, 18]
expect (spot(10) - spot(1)).length().is_near(36.0, 0.001)
