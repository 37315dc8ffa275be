// How shots and their results are put into words.
import ./game { Delivery }
import ./pin
import ./shot

pub fn side(is_left: Bool) -> Str {
  if is_left { "left" } else { "right" }
}

pub fn angle(hundredths: shot.Angle) -> Text {
  if hundredths == 0 { return "Straight" }
  "{(F64(hundredths.abs()) / 100.0).to_fixed(2)}° {side(hundredths < 0)}"
}

pub fn spin(rpm: shot.Spin) -> Text {
  if rpm == 0 { "None" } else { "{rpm.abs()} rpm {side(rpm < 0)}" }
}

pub fn pins(numbers: [pin.Number]) -> Text { numbers.map(number => "{number}").join("-") }

pub fn entry(board: F64?) -> Text {
  if board is some(found) { "board {found.to_fixed(1)}" } else { "the gutter" }
}

pub fn outcome(delivery: Delivery) -> Text {
  match delivery.mark {
    :strike => "Strike"
    :spare => "Spare"
    :count(0) => "Miss"
    :count(felled) => Int(felled).with_noun("pin", "pins")
  }
}

expect angle(-105) == "1.05° left" and angle(2) == "0.02° right" and angle(0) == "Straight"
expect spin(-325) == "325 rpm left" and spin(25) == "25 rpm right" and spin(0) == "None"
expect pins([4, 7, 10]) == "4-7-10"
