// Chooses the least used line to the pocket. It's given the balls' tracks, and never the game or
// its oil.
import ./aim
import ./ball { Run }
import ./lane { Board }
import ./pattern { Pattern }
import ./shot { Shot, Speed, Spin }
import ./track { Track }
import ./traffic

// `traffic` is in tenths, as it's shown.
pub data Line { shot: Shot, traffic: Int }

// A line to the pocket from each board that has one.
pub fn candidates(speed: Speed, spin: Spin, pattern: Pattern, earlier: [Track]) -> List<Line> {
  spec fresh_oil = pattern.fresh()
  claim every line in result {
    line.shot.speed == speed
      and line.shot.spin == spin
      and aim.refined_at_pocket(Shot { ..line.shot, angle: 0 }, fresh_oil) == line.shot
      and line.traffic == traffic.on(Run.of(line.shot, fresh_oil), pattern, earlier)
  }

  // No board is passed over if it has a line.
  claim every board in 1..=39 {
    if aim.refined_at_pocket(Shot { board, angle: 0, speed, spin }, fresh_oil) is some(aimed) {
      result.any(line => line.shot == aimed)
    }
  }

  fresh = pattern.fresh()
  var lines = List<Line>()
  for board in 1..=lane.boards {
    aimed = aim.refined_at_pocket(Shot { board, angle: 0, speed, spin }, fresh) else continue
    lines.push(Line { shot: aimed, traffic: traffic.on(Run.of(aimed, fresh), pattern, earlier) })
  }

  lines
}

// The line to move to, for a player who's on this board.
pub fn least_used(lines: [Line], board: Board) -> Line? {
  claim (result is none) == lines.is_empty()
  claim if result is some(chosen) { lines.has(chosen) }
  claim if result is some(chosen) {
    every other in lines { chosen.traffic <= other.traffic }
  }

  // A tie goes to the nearest board, and then to the lower number.
  claim if result is some(chosen) {
    every other in lines {
      (ours, theirs) = ((chosen.shot.board - board).abs(), (other.shot.board - board).abs())
      if other.traffic == chosen.traffic {
        ours < theirs or (ours == theirs and chosen.shot.board <= other.shot.board)
      }
    }
  }

  lines.min_by(it => (it.traffic, (it.shot.board - board).abs(), it.shot.board))
}

// What Fresh line makes of a player's line. The page keeps the candidates from one drag to the
// next, so it takes the two steps itself.
spec fn chosen_for(line: Shot, pattern: Pattern, earlier: [Track]) -> Line? {
  least_used(candidates(line.speed, line.spin, pattern, earlier), line.board)
}

pub proof fn a_second_press_changes_nothing(line: Shot, pattern: Pattern, earlier: [Track]) {
  claim if chosen_for(line, pattern, earlier) is some(first) {
    chosen_for(first.shot, pattern, earlier) == first
  }
}
