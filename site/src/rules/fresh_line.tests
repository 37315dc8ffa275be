import ./rival { Rival }
import ./trials

fn from(board: Board, traffic: Int) -> Line {
  Line { shot: Shot { ..shot.straight_ball, board }, traffic }
}

test "less traffic comes first, then the nearer board, and then the lower number" {
  lines = [from(30, 0), from(20, 1), from(10, 0), from(4, 0)]
  expect [1, 8, 20, 21].map(board => least_used(lines, board)?.shot.board else 0) == [4, 10, 10, 30]
  expect least_used([], 20) is none
}

// A slow model, from README.md's rules for traffic and Fresh line. `bowled` has each ball's run as
// the game gave it.
fn plain_traffic(line: Shot, pattern: Pattern, bowled: [Run]) -> Int {
  dots = Run.of(line, pattern.fresh()).track()
  tracks = bowled.map(run => run.track())
  var counts = List<Int>()
  for foot, board in dots {
    if foot >= pattern.feet { break }
    counts.push(tracks.count(it => foot < it.size and board - 2 <= it[foot] <= board + 2))
  }

  (F64(10 * counts.sum()) / F64(counts.size) + 0.5).floor().to_int() else panic("no feet")
}

fn plain_fresh_line(line: Shot, pattern: Pattern, bowled: [Run]) -> Line? {
  var best: Line? = none
  for distance in 0..39 {
    for place in [line.board - distance, line.board + distance] {
      board = Board.of(place) else continue
      aimed = trials.best_of_every_angle(Shot { ..line, board }, pattern.fresh()) else continue
      used = plain_traffic(aimed, pattern, bowled)
      if best is none or used < (best?.traffic else 0) {
        best = Line { shot: aimed, traffic: used }
      }
    }
  }

  best
}

type Balls = Int where 0 <= it <= 30

test "traffic and Fresh line agree with a slow model, at any point of any game" (
  pattern: Pattern,
  rival: Rival,
  yours: [Shot; 4],
  balls: Balls,
) {
  set_time_limit(180s)
  var bowled = List<Run>()
  game = trials.played_by(
    pattern,
    1,
    now => yours[1 + now.deliveries.size % 3],
    rival: rival,
    watch: (_, run) => bowled.push(run),
    balls: balls,
  )

  (line, earlier) = (yours[0], track.all_in(game))
  expect traffic.on(Run.of(line, pattern.fresh()), pattern, earlier)
    == plain_traffic(line, pattern, bowled)
  expect least_used(candidates(line.speed, line.spin, pattern, earlier), line.board)
    == plain_fresh_line(line, pattern, bowled)
}
