import ./shot { Shot }

// A ball that ran down one board for this many feet.
fn along(board: Board, feet: Size) -> Track {
  Track { bowler: :rival, boards: List.filled(feet, board), places: [] }
}

fn on_board_ten(pattern: Pattern, earlier: [Track]) -> Int {
  on(Run.of(Shot { ..shot.straight_ball, board: 10 }, pattern.fresh()), pattern, earlier)
}

test "a ball counts within two boards on either side" {
  expect on_board_ten(:house, []) == 0
  expect [7, 8, 10, 12, 13].map(board => on_board_ten(:house, [along(board, 60)]))
    == [0, 10, 10, 10, 0]
}

test "a ball counts only up to the gutter, over the pattern's own length" {
  expect Pattern.all.map(pattern => on_board_ten(pattern, [along(10, 34)])) == [9, 10, 8]
}

test "a half is rounded up" {
  // Over 40 feet, these are 0.025, 0.05, 0.125, 0.15 and 0.25.
  expect [1, 2, 5, 6, 10].map(feet => on_board_ten(:house, [along(10, feet)])) == [0, 1, 1, 2, 3]
}
