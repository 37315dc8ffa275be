import ./ball { Run }
import ./pattern { Pattern }
import ./rival { Rival }
import ./trials
import ./words

expect whole_boards(-25) == -3 and whole_boards(14) == 1

test "the allowance starts at a sum of 1.2 boards, and a half goes up on either side" {
  (drifted, expected) = each(
    (-33, 3),
    (-32, 2),
    (-20, 1),
    (-19, 0),
    (0, 0),
    (3, 0),
    (4, -1),
    (6, -1),
    (7, -2),
    (17, -3),
  )

  expect allowance(drifted, -325) == expected and allowance(-drifted, 325) == -expected
}

test "5 boards are offered either way, and 6 aren't though an angle would reach them" {
  (spin, drifted, boards) = each((-325, 46, -5), (325, -46, 5), (-325, -62, 5), (325, 62, -5))
  (hook, fresh) = (Shot { board: 20, angle: 0, speed: 17, spin }, Pattern.house.fresh())
  expect offer_after(hook, drifted, fresh)?.boards == boards
  expect offer_after(hook, drifted - boards / 5, fresh) is none
  expect aim.nearest_to(hook.pocket() + F64(boards + boards / 5), hook, fresh) is not none
}

test "a ball with just 15 rpm for each mph gets an offer, and a faster one doesn't" {
  (hook, fresh) =
    (Shot { board: 20, angle: 0, speed: 20, spin: each(-300, 300) }, Pattern.house.fresh())
  expect offer_after(hook, 25, fresh) is not none
  expect offer_after(Shot { ..hook, speed: 21 }, 25, fresh) is none
}

// A slow model, from the ticket's words and the rule that the coach never names 6 boards.
fn plain_offer(game: Game) -> (Int, Shot)? {
  last = try game.deliveries.last_where(it => it.bowler == :you and it.rack.size == 10)
  (bowled, fresh) = (last.shot, game.pattern.fresh())
  if bowled.spin.abs() < 15 * bowled.speed { return none }
  drifted = tenths_reached(bowled, last.oil) - tenths_reached(bowled, fresh)
  sum = drifted + if bowled.spin < 0 { 8 } else { -8 }
  size = (sum.abs() + 5) / 10
  if sum.abs() < 12 or size >= 6 { return none }

  boards = if sum > 0 { -size } else { size }
  target = F64(boards) + if bowled.spin > 0 { 40.0 - 17.7 } else { 17.7 }
  (shot, missed_by) = try List
    .filled_by(401, step => Shot { ..bowled, angle: 2 * step - 400 })
    .filter_map(it => Run.of(it, fresh).entry_board().map(board => (it, (board - target).abs())))
    .min_by(it => it.1)

  if missed_by > 0.5 { none } else { (boards, shot) }
}

// A ball in the gutter counts as being at the lane's edge.
fn tenths_reached(bowled: Shot, oil: Oil) -> Int {
  run = Run.of(bowled, oil)
  board = run.entry_board() else if run.x_at(720.0) > 0.0 { 0.5 } else { 39.5 }
  (board * 10.0).round().to_int() else panic("no board")
}

type Balls = Int where 1 <= it <= 30

test "the offer agrees with a slow model and with the coach's panel, at any point of a game" (
  pattern: Pattern,
  style: Shot,
  seed: u32,
  balls: Balls,
) {
  set_time_limit(120s)
  line = each(pattern.tip, style, trials.aimed_at(style.pocket(), style, pattern))
  var game = Game(pattern, seed)
  expect offer_in(game) is none
  while game.deliveries.size < balls and game.turn() is some(bowler) {
    next = if bowler == :you { trials.stubborn_shot(game, line) } else { Rival.rex.next_shot(game) }
    _ = game.bowl(next)
  }

  offer = offer_in(game)
  expect offer.map(it => (it.boards, it.shot)) == plain_offer(game)

  last = game.latest_strike_ball(:you) else panic("the player hasn't bowled")
  said = words.advice(Drift.of(game, last), line, pattern.fresh())
  expect said.starts_with("For a strike") == (offer is not none)
  if offer is some(it) {
    expect said.contains("about {it.boards.abs()} board")
      and said.contains("{words.side(it.boards > 0)} of the pocket")
  }
}
