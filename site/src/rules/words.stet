// How shots, their results and the coach's decisions are put into words.
import ./coaching { Advice, Move, Offer }
import ./drift { Drift }
import ./game { Delivery }
import ./pin
import ./shot { Shot }

pub fn side(is_left: Bool) -> Str {
  if is_left { "left" } else { "right" }
}

pub fn angle(hundredths: shot.Angle) -> Text {
  if hundredths == 0 { return "Straight" }
  "{(F64(hundredths.abs()) / 100.0).to_fixed(2)}° {side(hundredths < 0)}"
}

pub fn spin(rpm: shot.Spin) -> Text {
  if rpm == 0 { "None" } else { "{rpm.abs()} rpm {side(rpm < 0)}" }
}

pub fn shot_line(bowled: Shot) -> Text {
  turning = if bowled.spin == 0 { "no spin" } else { spin(bowled.spin) }
  "Board {bowled.board} · {angle(bowled.angle).lower_ascii()} · {bowled.speed} mph · {turning}"
}

pub fn pins(numbers: [pin.Number]) -> Text { numbers.map(number => "{number}").join("-") }

pub fn entry(board: F64?) -> Text {
  if board is some(found) { "board {found.to_fixed(1)}" } else { "the gutter" }
}

pub fn outcome(delivery: Delivery) -> Text {
  match delivery.mark {
    :strike => "Strike"
    :spare => "Spare"
    :count(0) => "Miss"
    :count(felled) => Int(felled).with_noun("pin", "pins")
  }
}

// The outcome, with the pins that are still up if it's a short list.
pub fn outcome_and_leave(delivery: Delivery) -> Text {
  if not (1 <= delivery.left.size <= 5) { return outcome(delivery) }
  "{outcome(delivery)}, leaving the {pins(delivery.left)}"
}

fn decimal(tenths: Int) -> Text { "{tenths / 10}.{tenths % 10}" }

// A distance in tenths of a board, positive to the left.
pub fn boards(tenths: Int) -> Text { "{decimal(tenths.abs())} boards {side(tenths > 0)}" }

pub fn traffic(tenths: Int) -> Text { "Traffic: {decimal(tenths)}" }

pub fn verdict(drift: Drift) -> Text {
  if drift.is_noticeable() { "Drifted {boards(drift.tenths())}" } else { "Held its line" }
}

pub fn short_verdict(drift: Drift) -> Text {
  if drift.is_noticeable() { boards(drift.tenths()).replace(" boards", "") } else { "held" }
}

// What a bowler could have seen for themselves, with the oil still invisible.
pub fn observation(drift: Drift) -> Text {
  (actual, expected) = (entry(drift.actual.entry_board()), entry(drift.on_fresh.entry_board()))
  if not drift.is_noticeable() { return "It reached {actual}." }
  "It reached {actual}, where fresh oil would have taken it to {expected}."
}

// What the oil did to a ball, a sentence at a time.
pub fn explanation(drift: Drift, delivery: Delivery, rival: Str) -> List<Text> {
  if delivery.shot.spin == 0 {
    return ["With no spin, it would have gone straight on any oil."]
  }

  var sentences: List<Text> = [drying(drift, rival)]
  if drift.from_drying != 0 {
    sentences.push("The drier boards gripped it sooner, and moved it {boards(drift.from_drying)}.")
  }

  if drift.from_smearing != 0 {
    sentences.push(
      "Oil smeared down the lane made it skid, and moved it {boards(drift.from_smearing)}."
    )
  }

  if drift.is_noticeable() {
    sentences.push("On fresh oil, the same shot would have {fresh_outcome(drift, delivery)}.")
  }

  sentences
}

fn drying(drift: Drift, rival: Str) -> Text {
  if drift.percent_dried == 0 {
    was_moved = drift.from_drying != 0 or drift.from_smearing != 0
    return if was_moved {
      "Its track had lost hardly any oil."
    } else {
      "Its track was as good as fresh."
    }
  }

  blame = match drift.percent_by_rival {
    0 => "all of it to your balls"
    100 => "all of it to {rival}'s balls"
    share => "{100 - share}% of that to your balls and {share}% to {rival}'s"
  }

  "Its track had lost {drift.percent_dried}% of its oil, {blame}."
}

fn fresh_outcome(drift: Drift, delivery: Delivery) -> Text {
  left = drift.left_on_fresh
  if left == delivery.left { return "had the same result" }
  if left.is_empty() { return "knocked them all down" }
  if left.size == delivery.rack.size { "missed" } else { "left the {pins(left)}" }
}

pub fn final_score(yours: Int, rivals: Int, rival: Str) -> Text {
  if yours == rivals { return "A tie, at {yours} each" }
  if yours > rivals { "You win, {yours} to {rivals}" } else { "{rival} wins, {rivals} to {yours}" }
}

// A number of boards, positive to the left.
fn boards_aside(count: Int) -> Text {
  "{count.abs().with_noun("board", "boards")} {side(count > 0)}"
}

pub fn coach_button(offer: Offer) -> Text {
  // It names the boards that its shot is aimed by, and never 6 or more.
  spec way = if offer.boards > 0 { "left" } else { "right" }
  claim any count in 1..6 {
    count == offer.boards.abs()
      and result
        == if count == 1 { "Coach: aim 1 board {way}" } else { "Coach: aim {count} boards {way}" }
  }

  "Coach: aim {boards_aside(offer.boards)}"
}

const worn_out =
  "This line is worn out. Move to boards that no ball has used, and aim the dots at the pocket."

// What to try with the next strike ball, after the one that was `bowled`.
pub fn advice(decided: Advice, bowled: Shot) -> Text {
  // The player is never told to aim 6 or more boards from the pocket.
  claim if result.starts_with("For a strike") {
    any count in 1..6 {
      result.starts_with("For a strike, aim the dots about {count} board")
    }
  }

  claim (result == worn_out) == (decided is :worn_out)

  match decided {
    :too_straight => "A straighter ball hardly feels the oil, but a hook strikes more often."
    :too_weak => "The pins knock aside a ball with so little spin for its speed. A stronger hook strikes more often."
    :aim_at_pocket => "The pocket for this hook is near board {bowled.pocket().to_fixed(1)}."
    :aim_off(offer) => "For a strike, aim the dots about {boards_aside(offer.boards)} of the pocket, since the lane is still drying. Or move to boards that no ball has used."
    :out_of_reach(wanted) => "This line can't be aimed far enough {side(wanted > 0)} to allow for the drift. Move to boards that no ball has used."
    :worn_out => worn_out
  }
}

const none_fresher = "No line to the pocket is fresher at this speed and spin. Change one of them, and press Fresh line."

pub fn where_to_move(move: Move) -> Text {
  claim match move {
    :to(line) => result.starts_with("Fresh line is board {line.shot.board}, ")
    :none_fresher => result == none_fresher
  }

  :to(line) = move else return none_fresher
  aimed = angle(line.shot.angle).lower_ascii()
  "Fresh line is board {line.shot.board}, {aimed}, with traffic {decimal(line.traffic)}."
}
