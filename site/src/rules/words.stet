// How shots and their results are put into words.
import ./drift { Drift }
import ./game { Delivery }
import ./pin
import ./shot { Shot }

pub fn side(is_left: Bool) -> Str {
  if is_left { "left" } else { "right" }
}

pub fn angle(hundredths: shot.Angle) -> Text {
  if hundredths == 0 { return "Straight" }
  "{(F64(hundredths.abs()) / 100.0).to_fixed(2)}° {side(hundredths < 0)}"
}

pub fn spin(rpm: shot.Spin) -> Text {
  if rpm == 0 { "None" } else { "{rpm.abs()} rpm {side(rpm < 0)}" }
}

pub fn pins(numbers: [pin.Number]) -> Text { numbers.map(number => "{number}").join("-") }

pub fn entry(board: F64?) -> Text {
  if board is some(found) { "board {found.to_fixed(1)}" } else { "the gutter" }
}

pub fn outcome(delivery: Delivery) -> Text {
  match delivery.mark {
    :strike => "Strike"
    :spare => "Spare"
    :count(0) => "Miss"
    :count(felled) => Int(felled).with_noun("pin", "pins")
  }
}

// The outcome, with the pins that are still up if it's a short list.
pub fn outcome_and_leave(delivery: Delivery) -> Text {
  if not (1 <= delivery.left.size <= 5) { return outcome(delivery) }
  "{outcome(delivery)}, leaving the {pins(delivery.left)}"
}

// A distance in tenths of a board, positive to the left.
pub fn boards(tenths: Int) -> Text {
  "{tenths.abs() / 10}.{tenths.abs() % 10} boards {side(tenths > 0)}"
}

pub fn verdict(drift: Drift) -> Text {
  if drift.is_noticeable() { "Drifted {boards(drift.tenths())}" } else { "Held its line" }
}

// What a bowler could have seen for themselves, with the oil still invisible.
pub fn observation(drift: Drift) -> Text {
  (actual, expected) = (entry(drift.actual.entry_board()), entry(drift.on_fresh.entry_board()))
  if not drift.is_noticeable() { return "It reached {actual}." }
  "It reached {actual}, where fresh oil would have taken it to {expected}."
}

// What to try with the next strike ball.
pub fn advice(drift: Drift, bowled: Shot) -> Text {
  if drift.tenths().abs() >= 12 {
    return "Aim the dots about {boards_roughly(-drift.tenths())} of the pocket, or move to boards that no ball has used."
  }

  if bowled.spin.abs() < 150 {
    return "A straighter ball hardly feels the oil, but a hook strikes more often."
  }

  "The pocket for this hook is near board {bowled.pocket().to_fixed(1)}."
}

fn boards_roughly(tenths: Int) -> Text {
  "{((tenths.abs() + 5) / 10).with_noun("board", "boards")} {side(tenths > 0)}"
}

expect boards_roughly(-25) == "3 boards right" and boards_roughly(14) == "1 board left"
expect boards(23) == "2.3 boards left" and boards(-5) == "0.5 boards right"
expect angle(-105) == "1.05° left" and angle(2) == "0.02° right" and angle(0) == "Straight"
expect spin(-325) == "325 rpm left" and spin(25) == "25 rpm right" and spin(0) == "None"
expect pins([4, 7, 10]) == "4-7-10"
