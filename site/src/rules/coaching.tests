import ./trials
import ./words

expect whole_boards(-25) == -3 and whole_boards(14) == 1

test "the allowance starts at a sum of 1.2 boards, and a half goes up on either side" {
  (drifted, expected) = each(
    (-33, 3),
    (-32, 2),
    (-20, 1),
    (-19, 0),
    (0, 0),
    (3, 0),
    (4, -1),
    (6, -1),
    (7, -2),
    (17, -3),
  )

  expect allowance(drifted, -325) == expected and allowance(-drifted, 325) == -expected
}

test "5 boards are offered either way, and 6 aren't though an angle would reach them" {
  (spin, drifted, boards) = each((-325, 46, -5), (325, -46, 5), (-325, -62, 5), (325, 62, -5))
  (hook, fresh) = (Shot { board: 20, angle: 0, speed: 17, spin }, Pattern.house.fresh())
  expect offer_after(hook, drifted, fresh)?.boards == boards
  expect offer_after(hook, drifted - boards / 5, fresh) is none
  expect aim.exactly_at(hook.pocket() + F64(boards + boards / 5), hook, fresh) is not none
}

test "a ball with just 15 rpm for each mph gets an offer, and a faster one doesn't" {
  (hook, fresh) =
    (Shot { board: 20, angle: 0, speed: 20, spin: each(-300, 300) }, Pattern.house.fresh())
  expect offer_after(hook, 25, fresh) is not none
  expect offer_after(Shot { ..hook, speed: 21 }, 25, fresh) is none
}

// The panel's sentence after a ball that drifted this many tenths.
fn said_after(bowled: Shot, drifted: Int, pattern: Pattern = :house) -> Text {
  words.advice(advice_after(bowled, drifted, pattern.fresh()), bowled)
}

fn said_in(game: Game, number: Size) -> Text {
  said_after(game.deliveries[number].shot, Drift.of(game, number).tenths(), pattern: game.pattern)
}

test "the coach says where to aim only if the ball has the spin to strike from there" {
  fast = Shot { board: 20, angle: 0, speed: 22, spin: -350 }
  expect said_after(fast, 0) == "The pocket for this hook is near board 17.7."
  expect said_after(fast, 20).starts_with("For a strike, aim the dots about 3 boards right")
  expect said_after(Shot { ..fast, spin: 350 }, -7).contains("2 boards left")
  expect said_after(fast, 5).contains("about 1 board right")
  expect said_after(Shot { ..fast, spin: -325 }, each(0, 20)).starts_with("The pins knock aside")
  expect said_after(Shot { ..fast, spin: -100 }, 20).starts_with("The pins knock aside")
  expect said_after(Shot { ..fast, spin: -100 }, 0).starts_with("A straighter ball hardly feels")
}

test "a weak hook is told to spin more, however far it drifts" {
  weak = Shot { board: 20, angle: 0, speed: 22, spin: -325 }
  expect said_after(weak, 80).starts_with("The pins knock aside")
}

const worn_out =
  "This line is worn out. Move to boards that no ball has used, and aim the dots at the pocket."

test "the coach allows for 5 boards at most, either way, and then calls the line worn out" {
  (spin, tenths, way) =
    each((-325, 46, "right"), (325, -46, "left"), (-325, -62, "left"), (325, 62, "right"))

  hook = Shot { board: 20, angle: 0, speed: 17, spin }
  expect said_after(hook, tenths)
    == "For a strike, aim the dots about 5 boards {way} of the pocket, since the lane is still drying. Or move to boards that no ball has used."
  expect said_after(hook, tenths + if tenths > 0 { 1 } else { -1 }) == worn_out
}

test "a line that can't be aimed far enough is only called worn out from 6 boards" {
  near_gutter = Shot { ..Pattern.house.opening_line, board: 10 }
  expect said_after(near_gutter, 46)
    == "This line can't be aimed far enough right to allow for the drift. Move to boards that no ball has used."
  expect said_after(near_gutter, 47) == worn_out
}

test "only a line that's worn out or can't be aimed calls for a move" {
  (tenths, board, spin, expected) = each(
    (47, 20, -325, true),
    (46, 10, -325, true),
    (46, 20, -325, false),
    (0, 20, -325, false),
    (80, 20, -200, false),
    (0, 20, 0, false),
  )

  advice =
    advice_after(Shot { ..Pattern.house.opening_line, board, spin }, tenths, Pattern.house.fresh())
  expect advice.calls_for_a_move() == expected
}

test "a line is named only if it shows at least a tenth less traffic than the one to leave" {
  bowled = Shot { ..shot.straight_ball, board: 5 }
  earlier = List.filled(3, Track { bowler: :you, boards: List.filled(60, 5), places: [] })
  said = [24, 29, 30, 31].map(tenths => {
    line = Line { shot: shot.straight_ball, traffic: tenths }
    words.where_to_move(move_from(bowled, line, :house, earlier))
  })

  none_fresher = "No line to the pocket is fresher at this speed and spin. Change one of them, and press Fresh line."
  expect said == [
    "Fresh line is board 20, straight, with traffic 2.4.",
    "Fresh line is board 20, straight, with traffic 2.9.",
    none_fresher,
    none_fresher,
  ]
}

// A slow model, from README.md's rules for the coach's button.
fn plain_offer(game: Game) -> (Int, Shot)? {
  last = try game.deliveries.last_where(it => it.bowler == :you and it.rack.size == 10)
  (bowled, fresh) = (last.shot, game.pattern.fresh())
  if bowled.spin.abs() < 15 * bowled.speed { return none }
  drifted = tenths_reached(bowled, last.oil) - tenths_reached(bowled, fresh)
  sum = drifted + if bowled.spin < 0 { 8 } else { -8 }
  size = (sum.abs() + 5) / 10
  if sum.abs() < 12 or size >= 6 { return none }

  boards = if sum > 0 { -size } else { size }
  target = F64(boards) + if bowled.spin > 0 { 40.0 - 17.7 } else { 17.7 }
  (shot, missed_by) = try List
    .filled_by(401, step => Shot { ..bowled, angle: 2 * step - 400 })
    .filter_map(it => Run.of(it, fresh).entry_board().map(board => (it, (board - target).abs())))
    .min_by(it => it.1)

  if missed_by > 0.5 { none } else { (boards, shot) }
}

// A ball in the gutter counts as being at the lane's edge.
fn tenths_reached(bowled: Shot, oil: Oil) -> Int {
  run = Run.of(bowled, oil)
  board = run.entry_board() else if run.x_at(720.0) > 0.0 { 0.5 } else { 39.5 }
  (board * 10.0).round().to_int() else panic("no board")
}

type Balls = Int where 1 <= it <= 30

test "the offer agrees with a slow model and with the coach's panel, at any point of a game" (
  pattern: Pattern,
  style: Shot,
  seed: u32,
  balls: Balls,
) {
  set_time_limit(120s)
  line = each(pattern.opening_line, style, trials.aimed_at(style.pocket(), style, pattern))
  expect offer_in(Game(pattern, seed)) is none
  game = trials.played_by(pattern, seed, now => trials.stubborn_shot(now, line), balls: balls)
  offer = offer_in(game)
  expect offer.map(it => (it.boards, it.shot)) == plain_offer(game)

  last = game.latest_strike_ball(:you) else panic("the player hasn't bowled")
  said = said_in(game, last)
  expect said.starts_with("For a strike") == (offer is not none)
  if offer is some(it) {
    expect said.contains("about {it.boards.abs()} board")
      and said.contains("{words.side(it.boards > 0)} of the pocket")
  }
}

test "the weakest hooks that the coach sends to the pocket strike there at least half the time" {
  set_time_limit(120s)
  pattern = each(Pattern.house, Pattern.short, Pattern.long)
  (speed, spin) = each((12, 200), (15, -225), (18, 275), (20, -300), (22, 350))
  hook = Shot { board: 20, angle: 0, speed, spin }
  expect hook.drives() and not Shot { ..hook, spin: spin.abs() - 25 }.drives()
  aimed = trials.aimed_at(hook.pocket(), hook, pattern)
  expect 2 * trials.strikes(aimed, pattern.fresh()) >= trials.racks
}

// The board that the coach says to aim the dots at after a ball, if it names one.
fn advised_board(game: Game, number: Size) -> F64? {
  bowled = game.deliveries[number].shot
  said = said_in(game, number)
  rest = try said.strip_prefix("For a strike, aim the dots about ")
  [count, _, way, ..] = rest.split(' ').list() else panic("the advice has another form")
  away = count.to_float() else panic("no figure")
  bowled.pocket() + if way == "left" { away } else { -away }
}

test "wherever the coach says to aim the dots, some angle takes them there" (
  pattern: Pattern,
  style: Shot,
  seed: u32,
) {
  set_time_limit(120s)
  line = each(pattern.opening_line, trials.aimed_at(style.pocket(), style, pattern))
  (game, fresh) = (trials.played(pattern, line, seed), pattern.fresh())
  reached = List
    .filled_by(401, step => Run.of(Shot { ..line, angle: 2 * step - 400 }, fresh))
    .filter_map(run => run.entry_board())

  for number, delivery in game.deliveries {
    if delivery.bowler == :rival or delivery.rack.size < 10 { continue }
    if advised_board(game, number) is some(advised) {
      expect reached.any(board => board.is_near(advised, 1.0))
    }

    // Nor does it give up on a line that has a board or two to spare on each side.
    drift = Drift.of(game, number)
    if said_in(game, number).starts_with("This line can't be aimed") {
      needed = line.pocket() - F64(drift.tenths()) / 10.0
      expect reached.all(board => board > needed - 2.0)
        or reached.all(board => board < needed + 2.0)
    }
  }
}

// The same hook, aimed at the pocket from the board whose dots cross the fewest earlier tracks.
fn moved_line(game: Game, bowled: Shot) -> Shot {
  fresh = game.pattern.fresh()
  used = Set.of(game.deliveries.flat_map(it => squares(Run.of(it.shot, it.oil))))
  lines = List
    .filled_by(39, at => Shot { ..bowled, board: at + 1 })
    .filter_map(stance => aim.quickly_at(bowled.pocket(), stance, fresh))

  lines.min_by(line => squares(Run.of(line, fresh)).count(it => used.has(it)))
    else panic("no board reaches the pocket")
}

fn squares(run: Run) -> List<(Int, Int)> {
  track = run.track()
  List.filled_by(track.size, foot => (Int(foot), Int(track[foot])))
}

// The opening line, moved and aimed as the coach's latest words say.
fn coached_line(game: Game) -> Shot {
  latest = game.latest_strike_ball(:you) else return game.pattern.opening_line
  bowled = game.deliveries[latest].shot
  said = said_in(game, latest)
  if said.contains("Move to boards") { return moved_line(game, bowled) }
  trials.aimed_at(advised_board(game, latest) else return bowled, bowled, game.pattern)
}

test "following the coach scores well above ignoring the oil" {
  set_time_limit(180s)
  pattern = each(Pattern.house, Pattern.short, Pattern.long)
  straight = Shot { board: 18, angle: 0, speed: 22, spin: 0 }
  var over_straight = 0, over_opening = 0
  for seed in 0..20 {
    game = trials.played_by(pattern, seed, now => trials.stubborn_shot(now, coached_line(now)))
    coached = game.side(:you).card.total()
    over_straight += coached - trials.played(pattern, straight, seed).side(:you).card.total()
    over_opening += coached
      - trials.played(pattern, pattern.opening_line, seed).side(:you).card.total()
  }

  expect over_straight / 20 >= 20 and over_opening / 20 >= 20
}
