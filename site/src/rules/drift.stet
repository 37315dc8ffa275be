// Works out why a ball went where it did, by bowling the same shot again on other oil.
import ./ball { Run }
import ./deck { Crash }
import ./game { Bowler, Game }
import ./lane { Board }
import ./oil { Oil }
import ./pin

// A drift of less than this many tenths of a board isn't worth explaining.
const least_noticed = 5

// The distances are in tenths of a board at the head pin, and are positive to the left.
pub data Drift {
  actual: Run,
  on_fresh: Run,
  left_on_fresh: List<pin.Number>,
  from_drying: Int,
  from_smearing: Int,
  percent_dried: Int,
  percent_by_rival: Int,
}

pub fn would_be_noticed(tenths: Int) -> Bool { tenths.abs() >= least_noticed }

pub fn Drift.tenths(self) -> Int { @from_drying + @from_smearing }
pub fn Drift.is_noticeable(self) -> Bool { would_be_noticed(@tenths()) }

// `number` is the ball's position among the game's deliveries.
pub fn Drift.of(game: Game, number: Size) -> Drift {
  delivery = game.deliveries[number]
  (shot, fresh) = (delivery.shot, game.pattern.fresh())
  (actual, on_fresh) = (Run.of(shot, delivery.oil), Run.of(shot, fresh))

  // A lane that had lost its oil but gained no smears tells the two causes apart.
  dried = Oil.laid((foot, board) => min(fresh.at(foot, board), delivery.oil.at(foot, board)))
  on_dried = Run.of(shot, dried)

  track = actual.track()
  yours = lifted_by(:you, game, number, track)
  rivals = lifted_by(:rival, game, number, track)
  standing = delivery.rack.map(it => it.number)
  Drift {
    left_on_fresh: Crash.of(on_fresh, delivery.rack, fresh).survivors(standing),
    from_drying: arrival(on_dried) - arrival(on_fresh),
    from_smearing: arrival(actual) - arrival(on_dried),
    percent_dried: percent(loss(track, fresh, dried), loss(track, fresh, Oil.laid((_, _) => 0))),
    percent_by_rival: percent(rivals, yours + rivals),
    actual,
    on_fresh,
  }
}

// How much of the oil has left the lane on the balls.
pub fn percent_gone(game: Game) -> Int {
  fresh = game.pattern.fresh().total()
  percent(fresh - game.oil.total(), fresh)
}

// In tenths of a board. A ball in the gutter counts as being at the lane's edge.
fn arrival(run: Run) -> Int {
  (lane.board_at(run.x_at(lane.head_pin_y)) * 10.0).round().to_int_clamped(5, 395)
}

// The drops that one bowler's balls took from a track, before the ball with this number.
fn lifted_by(bowler: Bowler, game: Game, number: Size, track: [Board]) -> Int {
  var lifted = 0
  for at, earlier in game.deliveries[..number] {
    if earlier.bowler == bowler {
      lifted += loss(track, earlier.oil, game.deliveries[at + 1].oil)
    }
  }

  lifted
}

fn loss(track: [Board], before: Oil, after: Oil) -> Int {
  var lost = 0
  for foot, board in track {
    lost += max(before.at(foot, board) - after.at(foot, board), 0)
  }

  lost
}

fn percent(part: Int, whole: Int) -> Int {
  if whole == 0 { 0 } else { (200 * part + whole) / (2 * whole) }
}
