// What a bowler chooses. Angle and spin are negative to the left and positive to the right.
import json { Json }
import ./lane { Board }

pub const widest_angle = 400
pub const angle_step = 2
pub const slowest = 12
pub const fastest = 22
pub const most_spin = 500
pub const spin_step = 25

// In hundredths of a degree.
pub type Angle = Int where -widest_angle <= it <= widest_angle

// In miles an hour.
pub type Speed = Int where slowest <= it <= fastest

// In turns a minute.
pub type Spin = Int where -most_spin <= it <= most_spin

pub data Shot { board: Board, angle: Angle, speed: Speed, spin: Spin }
pub Shot is Json

pub const straight_ball = Shot { board: 20, angle: 0, speed: 18, spin: 0 }

// The board between the head pin and its neighbor, on the side that this shot hooks from.
pub fn Shot.pocket(self) -> F64 {
  if @spin > 0 { 40.0 - lane.pocket } else { lane.pocket }
}

// Its turns a minute for each mile an hour. The more it has, the more it feels the oil.
pub fn Shot.bite(self) -> F64 { F64(@spin.abs()) / F64(@speed) }

// Whether it has the bite to strike often from the pocket.
pub fn Shot.drives(self) -> Bool { @spin.abs() >= 15 * @speed }

// The shot with each part moved by some amount, as far as its limits allow.
pub fn Shot.nudged(self, board: Int = 0, angle: Int = 0, speed: Int = 0, spin: Int = 0) -> Shot {
  Shot {
    board: (@board + board).clamp(1, lane.boards),
    angle: (@angle + angle).clamp(-widest_angle, widest_angle),
    speed: (@speed + speed).clamp(slowest, fastest),
    spin: (@spin + spin).clamp(-most_spin, most_spin),
  }
}
