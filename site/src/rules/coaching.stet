// How far the coach says to aim from the pocket, and the line that does so.
import ./aim
import ./drift { Drift }
import ./game { Game }
import ./oil { Oil }
import ./shot { Shot, Spin }

// As a line dries, its next ball typically hooks this many tenths of a board more than its last.
const drift_to_come = 8

// The coach doesn't allow for fewer tenths of a board than this.
const least_allowed_for = 12

// A ball that's aimed this many boards off crosses fresher oil, so it doesn't hook back.
pub const worn_out_allowance = 6

// The whole boards to aim from the pocket, after a hook that drifted this many tenths. Both are
// positive to the left.
pub fn allowance(drifted: Int, spin: Spin) -> Int {
  // The sum is rounded with a half going up in size, and the aim is the other way.
  spec sum = drifted + if spin < 0 { 8 } else { -8 }
  claim (result == 0) == (sum.abs() < 12)
  claim if sum >= 12 { -10 * result - 5 <= sum < -10 * result + 5 }
  claim if sum <= -12 { 10 * result - 5 <= -sum < 10 * result + 5 }

  expected = drifted + if spin < 0 { drift_to_come } else { -drift_to_come }
  if expected.abs() < least_allowed_for { 0 } else { whole_boards(-expected) }
}

fn whole_boards(tenths: Int) -> Int {
  (tenths + if tenths < 0 { -5 } else { 5 }) / 10
}

// What the coach's button offers: a shot whose dots end `boards` to the left of the pocket.
pub type Offer { pub readonly boards: Int, pub readonly shot: Shot }
  // The player is never told to aim 6 or more boards from the pocket.
  claim 1 <= @boards.abs() <= 5

// The offer after a ball that drifted this many tenths. The dots show a line on `fresh` oil.
pub fn offer_after(bowled: Shot, drifted: Int, fresh: Oil) -> Offer? {
  spec wanted = allowance(drifted, bowled.spin)
  spec aimed = aim.nearest_to(bowled.pocket() + F64(wanted), bowled, fresh)
  claim (result is none)
    == (bowled.spin.abs() < 15 * bowled.speed or wanted == 0 or wanted.abs() >= 6 or aimed is none)
  claim if result is some(offer) { offer.boards == wanted and aimed == offer.shot }

  boards = allowance(drifted, bowled.spin)
  if not bowled.drives() or boards == 0 or boards.abs() >= worn_out_allowance { return none }
  Offer { boards, shot: try aim.nearest_to(bowled.pocket() + F64(boards), bowled, fresh) }
}

// The offer for the player's next ball at ten pins. It isn't given the line that they've set, so
// taking the offer can't change it.
pub fn offer_in(game: Game) -> Offer? {
  claim identical(
    result,
    if game.latest_strike_ball(:you) is some(last) {
      offer_after(game.deliveries[last].shot, Drift.of(game, last).tenths(), game.pattern.fresh())
    } else {
      none
    },
  )

  // The dots end within half a board of where the button says.
  claim if result is some(offer) {
    aim.ends_within(0.5, offer.shot.pocket() + F64(offer.boards), offer.shot, game.pattern.fresh())
  }

  number = try game.latest_strike_ball(:you)
  offer_after(game.deliveries[number].shot, Drift.of(game, number).tenths(), game.pattern.fresh())
}
