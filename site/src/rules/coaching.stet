// All that the coach decides, for its panel and its button. words.stet has the sentences.
import ./aim
import ./ball { Run }
import ./drift { Drift }
import ./fresh_line { Line }
import ./game { Game }
import ./lane { Board }
import ./oil { Oil }
import ./pattern { Pattern }
import ./shot { Shot, Spin }
import ./track { Track }
import ./traffic

// As a line dries, its next ball typically hooks this many tenths of a board more than its last.
const drift_to_come = 8

// The coach doesn't allow for fewer tenths of a board than this.
const least_allowed_for = 12

// A ball that's aimed this many boards off crosses fresher oil, so it doesn't hook back.
const worn_out_allowance = 6

// A ball with fewer rpm is called straight, unless it drifted. This is a round figure below the 180
// that even the slowest ball needs to drive, so it only chooses between two ways to ask for spin.
const least_hook = 150

// The whole boards to aim from the pocket, after a hook that drifted this many tenths. Both are
// positive to the left.
fn allowance(drifted: Int, spin: Spin) -> Int {
  // The sum is rounded with a half going up in size, and the aim is the other way.
  spec sum = drifted + if spin < 0 { 8 } else { -8 }
  claim (result == 0) == (sum.abs() < 12)
  claim if sum >= 12 { -10 * result - 5 <= sum < -10 * result + 5 }
  claim if sum <= -12 { 10 * result - 5 <= -sum < 10 * result + 5 }

  expected = drifted + if spin < 0 { drift_to_come } else { -drift_to_come }
  if expected.abs() < least_allowed_for { 0 } else { whole_boards(-expected) }
}

fn whole_boards(tenths: Int) -> Int {
  (tenths + if tenths < 0 { -5 } else { 5 }) / 10
}

// A shot whose dots end `boards` to the left of the pocket.
pub type Offer { pub readonly boards: Int, pub readonly shot: Shot }
  // The player is never told to aim 6 or more boards from the pocket.
  claim 1 <= @boards.abs() <= 5

// What the coach makes of a ball at ten pins. Boards are positive to the left of the pocket.
pub type Advice =
  | too_straight
  | too_weak
  | aim_at_pocket
  | aim_off(Offer)
  | out_of_reach(boards: Int)
  | worn_out

// The ball drifted this many tenths. `aimed_at` turns it to a board, if some angle gets it there.
fn decide(bowled: Shot, drifted: Int, aimed_at: fn(F64) -> Shot?) -> Advice {
  if bowled.spin.abs() < least_hook and not drift.would_be_noticed(drifted) { return :too_straight }
  if not bowled.drives() { return :too_weak }
  boards = allowance(drifted, bowled.spin)
  if boards == 0 { return :aim_at_pocket }
  if boards.abs() >= worn_out_allowance { return :worn_out }
  aimed = aimed_at(bowled.pocket() + F64(boards)) else return :out_of_reach(boards)
  :aim_off(Offer { boards, shot: aimed })
}

// What the panel says. The dots show a line on `fresh` oil. The panel names no angle, and changes
// while a ball is being shown, so it takes the quick search.
pub fn advice_after(bowled: Shot, drifted: Int, fresh: Oil) -> Advice {
  // With the drift to come, these are the drifts that round to 6 boards or more.
  spec overhook = if bowled.spin < 0 { drifted } else { -drifted }
  claim (result is :worn_out) == (bowled.drives() and (overhook >= 47 or overhook <= -63))

  decide(bowled, drifted, board => aim.quickly_at(board, bowled, fresh))
}

// What the button offers. It sets the angle, so it takes the exact search.
fn offer_after(bowled: Shot, drifted: Int, fresh: Oil) -> Offer? {
  spec wanted = allowance(drifted, bowled.spin)
  spec aimed = aim.exactly_at(bowled.pocket() + F64(wanted), bowled, fresh)
  claim (result is none)
    == (bowled.spin.abs() < 15 * bowled.speed or wanted == 0 or wanted.abs() >= 6 or aimed is none)
  claim if result is some(offer) { offer.boards == wanted and aimed == offer.shot }

  advice = decide(bowled, drifted, board => aim.exactly_at(board, bowled, fresh))
  if advice is :aim_off(offer) { offer } else { none }
}

// The offer for the player's next ball at ten pins. It isn't given the line that they've set, so
// taking the offer can't change it.
pub fn offer_in(game: Game) -> Offer? {
  claim identical(
    result,
    if game.latest_strike_ball(:you) is some(last) {
      offer_after(game.deliveries[last].shot, Drift.of(game, last).tenths(), game.pattern.fresh())
    } else {
      none
    },
  )

  // The dots end within half a board of where the button says.
  claim if result is some(offer) {
    aim.ends_within(0.5, offer.shot.pocket() + F64(offer.boards), offer.shot, game.pattern.fresh())
  }

  number = try game.latest_strike_ball(:you)
  offer_after(game.deliveries[number].shot, Drift.of(game, number).tenths(), game.pattern.fresh())
}

// Whether the advice leaves the player no choice but to move.
pub fn Advice.calls_for_a_move(self) -> Bool { self is :worn_out | :out_of_reach(_) }

pub type Move = to(Line) | none_fresher

// Where to go, for a player who's told to leave the line that they `bowled`. `line` is what Fresh
// line would set.
pub fn move_from(bowled: Shot, line: Line, pattern: Pattern, earlier: [Track]) -> Move {
  // A line is named just when it has less traffic than the one to leave would show now.
  spec to_beat = traffic.on(Run.of(bowled, pattern.fresh()), pattern, earlier)
  claim result == if line.traffic < to_beat { Move.to(line) } else { Move.none_fresher }

  left_behind = traffic.on(Run.of(bowled, pattern.fresh()), pattern, earlier)
  if line.traffic < left_behind { :to(line) } else { :none_fresher }
}

// The coach never sends the player back to the line that they were told to leave.
pub proof fn the_line_to_leave_is_never_named(
  bowled: Shot,
  board: Board,
  pattern: Pattern,
  earlier: [Track],
) {
  spec lines = fresh_line.candidates(bowled.speed, bowled.spin, pattern, earlier)
  claim if fresh_line.least_used(lines, board) is some(line) and line.shot == bowled {
    if move_from(bowled, line, pattern, earlier) returns move { move is :none_fresher }
  }
}
