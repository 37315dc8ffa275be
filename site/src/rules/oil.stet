// The oil on the lane. It's counted in whole drops, so that rounding can't make any.
import ./lane { Board, Foot, boards, feet }
import ./vector { Vector }

// The most that the oiling machine puts on one square.
pub const full_coat = 1000

pub type Coat = Int where 0 <= it <= full_coat

// How many thousandths of a square's oil the ball lifts, from the board under it outward.
const lift_rates: [Int] = [88, 64, 24]

// How many thousandths of the oil on the ball rub off on each of those squares.
const smear_rates: [Int] = [6, 4, 2]

const track_reach = 2

// The drops on each square, a foot at a time from the foul line. No other file can change them, and
// `wear` is the only function here that does.
pub type Oil { pub readonly squares: List<Int> }
  claim @squares.size == feet * boards
  claim every drops in @squares { drops >= 0 }

pub fn Oil.laid(coat: fn(Foot, Board) -> Coat) -> Oil {
  Oil { squares: List.filled_by(feet * boards, at => Int(coat(at / boards, at % boards + 1))) }
}

fn index(foot: Foot, board: Board) -> Int { foot * boards + board - 1 }

pub fn Oil.at(self, foot: Foot, board: Board) -> Int {
  claim result == @squares[foot * boards + board - 1]

  @squares[index(foot, board)]
}

pub fn Oil.total(self) -> Int { @squares.sum() }

// The same total for claims, where a sum can't overflow.
pub spec fn Oil.amount(self) -> Int { @squares.sum() }

// The gutters and the pin deck are dry.
pub fn Oil.beneath(self, place: Vector) -> Int {
  claim result == if lane.square_at(place) is some((foot, board)) { @at(foot, board) } else { 0 }

  (foot, board) = lane.square_at(place) else return 0
  @at(foot, board)
}

// Rolls a clean ball along a track, which has the board that it's on at each foot. Returns the
// drops that leave the lane on the ball.
pub fn Oil.wear(edit self, track: [Board]) -> Int {
  require track.size <= feet

  // Every drop is accounted for, and none is added.
  claim result >= 0 and @amount() + result == old @amount()

  // Oil never moves toward the bowler, so no first stretch of the lane gains any.
  claim every end in 0..=@squares.size { @squares[..end].sum() <= (old @squares)[..end].sum() }

  // A ball that meets any oil takes some away.
  claim if any foot in 0..track.size { old @at(foot, track[foot]) > 0 } { result > 0 }

  // The rest of the lane is left alone.
  claim every at in 0..@squares.size {
    is_on_track(at, track) or @squares[at] == (old @squares)[at]
  }

  var on_ball = 0
  for foot, middle in track {
    invariant is_worn_to(foot * boards, old @squares, @squares, on_ball)

    // Only what the ball brought to this foot can rub off here, so a smear lands farther down.
    var brought = on_ball
    spec arrived_with = on_ball
    for board in max(middle - track_reach, 1)..min(middle + track_reach, boards) + 1 {
      invariant is_worn_to(foot * boards + board - 1, old @squares, @squares, on_ball)

      invariant 0 <= brought <= on_ball and (arrived_with == 0 or brought > 0)
      invariant on_ball > 0 or board <= middle or old @at(foot, middle) == 0

      (at, offset) = (index(foot, board), (board - middle).abs())
      lifted = (@squares[at] * lift_rates[offset]).ceil_div(1000)
      smeared = brought * smear_rates[offset] / 1000
      @squares[at] += smeared - lifted
      on_ball += lifted - smeared
      brought -= smeared
    }
  }

  on_ball
}

// `wear` in a form that a claim can call.
pub fn Oil.worn(self, track: [Board]) -> Oil {
  require track.size <= feet

  var next = self
  _ = next.wear(track)
  next
}

// The lane when the ball has passed over the squares before `next`, and carries `on_ball` drops.
spec fn is_worn_to(next: Int, before: [Int], now: [Int], on_ball: Int) -> Bool {
  now.size == before.size
    and on_ball >= 0
    and now.sum() + on_ball == before.sum()
    and now.all(drops => drops >= 0)
    and (every at in next..now.size { now[at] == before[at] })
    and (every end in 0..=now.size { now[..end].sum() <= before[..end].sum() })
    and (every end in next..=now.size { now[..end].sum() + on_ball == before[..end].sum() })
}

pub spec fn is_on_track(at: Int, track: [Board]) -> Bool {
  at / boards < track.size and (at % boards + 1 - track[at / boards]).abs() <= 2
}
