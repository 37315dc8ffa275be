// How shots and their results are put into words.
import ./aim
import ./ball { Run }
import ./coaching { Offer }
import ./drift { Drift }
import ./fresh_line { Line }
import ./game { Delivery }
import ./lane { Board }
import ./oil { Oil }
import ./pattern { Pattern }
import ./pin
import ./shot { Shot }
import ./track { Track }
import ./traffic as line_traffic

pub fn side(is_left: Bool) -> Str {
  if is_left { "left" } else { "right" }
}

pub fn angle(hundredths: shot.Angle) -> Text {
  if hundredths == 0 { return "Straight" }
  "{(F64(hundredths.abs()) / 100.0).to_fixed(2)}° {side(hundredths < 0)}"
}

pub fn spin(rpm: shot.Spin) -> Text {
  if rpm == 0 { "None" } else { "{rpm.abs()} rpm {side(rpm < 0)}" }
}

pub fn shot_line(bowled: Shot) -> Text {
  turning = if bowled.spin == 0 { "no spin" } else { spin(bowled.spin) }
  "Board {bowled.board} · {angle(bowled.angle).lower_ascii()} · {bowled.speed} mph · {turning}"
}

pub fn pins(numbers: [pin.Number]) -> Text { numbers.map(number => "{number}").join("-") }

pub fn entry(board: F64?) -> Text {
  if board is some(found) { "board {found.to_fixed(1)}" } else { "the gutter" }
}

pub fn outcome(delivery: Delivery) -> Text {
  match delivery.mark {
    :strike => "Strike"
    :spare => "Spare"
    :count(0) => "Miss"
    :count(felled) => Int(felled).with_noun("pin", "pins")
  }
}

// The outcome, with the pins that are still up if it's a short list.
pub fn outcome_and_leave(delivery: Delivery) -> Text {
  if not (1 <= delivery.left.size <= 5) { return outcome(delivery) }
  "{outcome(delivery)}, leaving the {pins(delivery.left)}"
}

fn decimal(tenths: Int) -> Text { "{tenths / 10}.{tenths % 10}" }

// A distance in tenths of a board, positive to the left.
pub fn boards(tenths: Int) -> Text { "{decimal(tenths.abs())} boards {side(tenths > 0)}" }

pub fn traffic(tenths: Int) -> Text { "Traffic: {decimal(tenths)}" }

pub fn verdict(drift: Drift) -> Text {
  if drift.is_noticeable() { "Drifted {boards(drift.tenths())}" } else { "Held its line" }
}

pub fn short_verdict(drift: Drift) -> Text {
  if drift.is_noticeable() { boards(drift.tenths()).replace(" boards", "") } else { "held" }
}

// What a bowler could have seen for themselves, with the oil still invisible.
pub fn observation(drift: Drift) -> Text {
  (actual, expected) = (entry(drift.actual.entry_board()), entry(drift.on_fresh.entry_board()))
  if not drift.is_noticeable() { return "It reached {actual}." }
  "It reached {actual}, where fresh oil would have taken it to {expected}."
}

// What the oil did to a ball, a sentence at a time.
pub fn explanation(drift: Drift, delivery: Delivery, rival: Str) -> List<Text> {
  if delivery.shot.spin == 0 {
    return ["With no spin, it would have gone straight on any oil."]
  }

  var sentences: List<Text> = [drying(drift, rival)]
  if drift.from_drying != 0 {
    sentences.push("The drier boards gripped it sooner, and moved it {boards(drift.from_drying)}.")
  }

  if drift.from_smearing != 0 {
    sentences.push(
      "Oil smeared down the lane made it skid, and moved it {boards(drift.from_smearing)}."
    )
  }

  if drift.is_noticeable() {
    sentences.push("On fresh oil, the same shot would have {fresh_outcome(drift, delivery)}.")
  }

  sentences
}

fn drying(drift: Drift, rival: Str) -> Text {
  if drift.percent_dried == 0 {
    was_moved = drift.from_drying != 0 or drift.from_smearing != 0
    return if was_moved {
      "Its track had lost hardly any oil."
    } else {
      "Its track was as good as fresh."
    }
  }

  blame = match drift.percent_by_rival {
    0 => "all of it to your balls"
    100 => "all of it to {rival}'s balls"
    share => "{100 - share}% of that to your balls and {share}% to {rival}'s"
  }

  "Its track had lost {drift.percent_dried}% of its oil, {blame}."
}

fn fresh_outcome(drift: Drift, delivery: Delivery) -> Text {
  left = drift.left_on_fresh
  if left == delivery.left { return "had the same result" }
  if left.is_empty() { return "knocked them all down" }
  if left.size == delivery.rack.size { "missed" } else { "left the {pins(left)}" }
}

pub fn final_score(yours: Int, rivals: Int, rival: Str) -> Text {
  if yours == rivals { return "A tie, at {yours} each" }
  if yours > rivals { "You win, {yours} to {rivals}" } else { "{rival} wins, {rivals} to {yours}" }
}

const worn_out =
  "This line is worn out. Move to boards that no ball has used, and aim the dots at the pocket."

const out_of_reach = "This line can't be aimed far enough"

// Whether a piece of advice leaves the player no choice but to move.
pub fn calls_for_a_move(said: Str) -> Bool { said == worn_out or said.starts_with(out_of_reach) }

const none_fresher = "No line to the pocket is fresher at this speed and spin. Change one of them, and press Fresh line."

// Where to go, for a player who's told to leave the line that they `bowled`. `line` is what Fresh
// line would set.
pub fn suggestion(line: Line, bowled: Shot, pattern: Pattern, earlier: [Track]) -> Text {
  // A line is named just when it has less traffic than the one to leave would show now.
  spec to_beat = line_traffic.on(Run.of(bowled, pattern.fresh()), pattern, earlier)
  claim if line.traffic < to_beat {
    result.starts_with("Fresh line is board {line.shot.board}, ")
  } else {
    result == none_fresher
  }

  if line.traffic >= line_traffic.on(Run.of(bowled, pattern.fresh()), pattern, earlier) {
    return none_fresher
  }

  aimed = angle(line.shot.angle).lower_ascii()
  "Fresh line is board {line.shot.board}, {aimed}, with traffic {decimal(line.traffic)}."
}

// The coach never sends the player back to the line that they were told to leave.
pub proof fn the_line_to_leave_is_never_named(
  bowled: Shot,
  board: Board,
  pattern: Pattern,
  earlier: [Track],
) {
  spec lines = fresh_line.candidates(bowled.speed, bowled.spin, pattern, earlier)
  claim if fresh_line.least_used(lines, board) is some(line) and line.shot == bowled {
    if suggestion(line, bowled, pattern, earlier) returns said { said == none_fresher }
  }
}

pub fn coach_button(offer: Offer) -> Text {
  // It names the boards that its shot is aimed by, and never 6 or more.
  spec way = if offer.boards > 0 { "left" } else { "right" }
  claim any count in 1..6 {
    count == offer.boards.abs()
      and result
        == if count == 1 { "Coach: aim 1 board {way}" } else { "Coach: aim {count} boards {way}" }
  }

  "Coach: aim {offer.boards.abs().with_noun("board", "boards")} {side(offer.boards > 0)}"
}

// What to try with the next strike ball. The dots show its line on `fresh` oil.
pub fn advice(drift: Drift, bowled: Shot, fresh: Oil) -> Text {
  // The player is never told to aim 6 or more boards from the pocket.
  claim if result.starts_with("For a strike") {
    any count in 1..6 {
      result.starts_with("For a strike, aim the dots about {count} board")
    }
  }

  // With the drift to come, these are the drifts that round to 6 boards or more.
  spec overhook = if bowled.spin < 0 { drift.tenths() } else { -drift.tenths() }
  claim (result == worn_out) == (bowled.drives() and (overhook >= 47 or overhook <= -63))

  if bowled.spin.abs() < 150 and not drift.is_noticeable() {
    return "A straighter ball hardly feels the oil, but a hook strikes more often."
  }

  if not bowled.drives() {
    return "The pins knock aside a ball with so little spin for its speed. A stronger hook strikes more often."
  }

  allowance = coaching.allowance(drift.tenths(), bowled.spin)
  if allowance == 0 {
    return "The pocket for this hook is near board {bowled.pocket().to_fixed(1)}."
  }

  if allowance.abs() >= coaching.worn_out_allowance { return worn_out }
  way = side(allowance > 0)
  if aim.at_board(bowled.pocket() + F64(allowance), bowled, fresh) is none {
    return "{out_of_reach} {way} to allow for the drift. Move to boards that no ball has used."
  }

  "For a strike, aim the dots about {allowance.abs().with_noun("board", "boards")} {way} of the pocket, since the lane is still drying. Or move to boards that no ball has used."
}
