// How many earlier balls have used a line. It goes by their tracks, and never by the oil.
import ./ball { Run }
import ./lane { Board }
import ./pattern { Pattern }
import ./track { Track }

// A ball counts at a foot if it passed within this many boards of the dots.
const reach = 2

// The traffic on a line, in tenths of a ball. `dots` is its run on fresh oil.
pub fn on(dots: Run, pattern: Pattern, earlier: [Track]) -> Int {
  spec feet = min(dots.track().size, pattern.feet)
  spec counted = counted_over(feet, dots.track(), earlier)

  // It's the average of the counts to the nearest tenth, with a half rounded up.
  claim (2 * result - 1) * feet <= 20 * counted < (2 * result + 1) * feet

  // No line looks busier than all of the balls could have made it.
  claim 0 <= result <= 10 * earlier.size

  boards = dots.track()
  oiled_feet = min(boards.size, pattern.feet)
  var total = 0
  for foot in 0..oiled_feet {
    invariant total == counted_over(foot, boards, earlier)

    total += earlier.count(it => passes_near(it, foot, boards[foot]))
  }

  (20 * total + oiled_feet) / (2 * oiled_feet)
}

fn passes_near(ball: Track, foot: Size, board: Board) -> Bool {
  ball.boards.get(foot) is some(passed) and (passed - board).abs() <= reach
}

// The balls within two boards of the dots, added up over their first feet.
spec fn counted_over(feet: Int, dots: [Board], earlier: [Track]) -> Int {
  require 0 <= feet <= dots.size

  range_list(0, feet).sum(foot => {
    earlier.count(it => foot < it.boards.size and -2 <= it.boards[foot] - dots[foot] <= 2)
  })
}
