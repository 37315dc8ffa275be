// The ways in which the lane can be oiled before a game.
import json { Json }
import ./lane { Board, Foot }
import ./oil { Coat, Oil }
import ./shot { Shot }

// Each runs for `feet`, with a coat of `middle` drops that thins to `edge` beside the gutters. Its
// `opening_line` finds the pocket while the oil is fresh.
pub table Pattern | label: Str | feet: Int | middle: Int | edge: Int | opening_line: Shot {
  house           | "House"    | 40        | 950         | 450       | Shot { board: 20, angle: 220, speed: 17, spin: -325 }
  short           | "Short"    | 34        | 1000        | 750       | Shot { board: 17, angle: 236, speed: 17, spin: -325 }
  long            | "Long"     | 45        | 800         | 620       | Shot { board: 15, angle: 114, speed: 18, spin: -300 }
}

pub Pattern is Json

pub fn Pattern.character(self) -> Str {
  match self {
    :house => "Thick in the middle and thin outside."
    :short => "A heavy coat that's slow to wear."
    :long => "A thin coat that changes quickly."
  }
}

pub fn Pattern.fresh(self) -> Oil { Oil.laid((foot, board) => @coat(foot, board)) }

fn Pattern.coat(self, foot: Foot, board: Board) -> Coat {
  if foot >= @feet { return 0 }
  from_gutter = min(board, 40 - board)
  across = @edge + (@middle - @edge) * (from_gutter - 4).clamp(0, 9) / 9

  // The coat tapers by a third toward the pattern's end.
  across - across * foot / (3 * @feet)
}

test "a fresh lane is even from side to side, and dry past the pattern" {
  pattern = each(Pattern.house, Pattern.short, Pattern.long)
  fresh = pattern.fresh()
  expect fresh.at(0, 20) == pattern.middle and fresh.at(0, 1) == pattern.edge
  for board in 1..=39 {
    expect fresh.at(pattern.feet - 1, board) > 0 and fresh.at(pattern.feet, board) == 0
    expect fresh.at(10, board) == fresh.at(10, 40 - board)
  }
}
