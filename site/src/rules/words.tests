import ./ball { Run }
import ./game { Game }
import ./pattern { Pattern }
import ./rival { Rival }
import ./trials

expect boards(23) == "2.3 boards left" and boards(-5) == "0.5 boards right"
expect angle(-105) == "1.05° left" and angle(2) == "0.02° right" and angle(0) == "Straight"
expect spin(-325) == "325 rpm left" and spin(25) == "25 rpm right" and spin(0) == "None"
expect pins([4, 7, 10]) == "4-7-10"
expect traffic(0) == "Traffic: 0.0" and traffic(161) == "Traffic: 16.1"

expect final_score(201, 180, "Rex") == "You win, 201 to 180"
expect final_score(90, 180, "Rex") == "Rex wins, 180 to 90"
expect final_score(180, 180, "Rex") == "A tie, at 180 each"

// The first ball of a game, which strikes, with no drift.
fn opener() -> (Delivery, Drift) {
  var game = Game(:house, 1)
  _ = game.bowl(game.pattern.tip)
  (game.deliveries[0], Drift.of(game, 0))
}

test "each cause of a drift gets its own sentence" {
  (delivery, still) = opener()
  drift = Drift {
    ..still,
    from_drying: 31,
    from_smearing: -9,
    percent_dried: 23,
    percent_by_rival: 40,
    left_on_fresh: [7, 10],
  }

  expect verdict(drift) == "Drifted 2.2 boards left"
  expect explanation(drift, delivery, "Rex") == [
    "Its track had lost 23% of its oil, 60% of that to your balls and 40% to Rex's.",
    "The drier boards gripped it sooner, and moved it 3.1 boards left.",
    "Oil smeared down the lane made it skid, and moved it 0.9 boards right.",
    "On fresh oil, the same shot would have left the 7-10.",
  ]
}

test "a ball on fresh oil has nothing to explain" {
  (delivery, drift) = opener()
  expect verdict(drift) == "Held its line"
  expect explanation(drift, delivery, "Rex") == ["Its track was as good as fresh."]
}

test "a track that's smeared but hardly dried isn't called fresh" {
  game = trials.played(:house, Pattern.house.tip, 12)
  (rexs, drift) = (game.deliveries[1], Drift.of(game, 1))
  expect verdict(drift) == "Drifted 0.7 boards right"
  expect explanation(drift, rexs, "Rex")[0] == "Its track had lost hardly any oil."
}

test "in any game, a ball's explanation agrees with itself and with its verdict" (
  pattern: Pattern,
  rival: Rival,
  style: Shot,
  seed: u32,
) {
  set_time_limit(120s)
  line = each(pattern.tip, trials.aimed_at(style.pocket(), style, pattern))
  game = trials.played(pattern, line, seed, rival: rival)
  for number, delivery in game.deliveries {
    drift = Drift.of(game, number)
    sentences = explanation(drift, delivery, rival.label)
    has_cause = sentences.any(it => it.contains("moved it"))
    if verdict(drift) != "Held its line" { expect has_cause }
    if has_cause {
      expect not sentences.any(it => it.contains("as good as fresh"))
    }
  }
}

test "the result on fresh oil is told apart from what happened" {
  (strike, drift) = opener()
  expect fresh_outcome(drift, strike) == "had the same result"
  expect fresh_outcome(drift, Delivery { ..strike, left: [4] }) == "knocked them all down"
  expect fresh_outcome(Drift { ..drift, left_on_fresh: pin.all }, strike) == "missed"
}

test "the coach says where to aim only if the ball has the spin to strike from there" {
  (_, held) = opener()
  fresh = Pattern.house.fresh()
  drifted = Drift { ..held, from_drying: 20 }
  fast = Shot { board: 20, angle: 0, speed: 22, spin: -350 }
  expect advice(held, fast, fresh) == "The pocket for this hook is near board 17.7."
  expect advice(drifted, fast, fresh).starts_with("For a strike, aim the dots about 3 boards right")
  expect advice(Drift { ..held, from_drying: -7 }, Shot { ..fast, spin: 350 }, fresh)
    .contains("2 boards left")
  expect advice(Drift { ..held, from_drying: 5 }, fast, fresh).contains("about 1 board right")
  expect advice(each(held, drifted), Shot { ..fast, spin: -325 }, fresh)
    .starts_with("The pins knock aside")
  expect advice(drifted, Shot { ..fast, spin: -100 }, fresh).starts_with("The pins knock aside")
  expect advice(held, Shot { ..fast, spin: -100 }, fresh)
    .starts_with("A straighter ball hardly feels")
}

test "the coach allows for 5 boards at most, either way, and then calls the line worn out" {
  (_, held) = opener()
  (spin, tenths, way) =
    each((-325, 46, "right"), (325, -46, "left"), (-325, -62, "left"), (325, 62, "right"))

  (hook, fresh) = (Shot { board: 20, angle: 0, speed: 17, spin }, Pattern.house.fresh())
  expect advice(Drift { ..held, from_drying: tenths }, hook, fresh)
    == "For a strike, aim the dots about 5 boards {way} of the pocket, since the lane is still drying. Or move to boards that no ball has used."
  further = Drift { ..held, from_drying: tenths + if tenths > 0 { 1 } else { -1 } }
  expect advice(further, hook, fresh) == worn_out
}

test "a line that can't be aimed far enough is only called worn out from 6 boards" {
  (_, held) = opener()
  (near_gutter, fresh) = (Shot { ..Pattern.house.tip, board: 10 }, Pattern.house.fresh())
  expect advice(Drift { ..held, from_drying: 46 }, near_gutter, fresh)
    == "This line can't be aimed far enough right to allow for the drift. Move to boards that no ball has used."
  expect advice(Drift { ..held, from_drying: 47 }, near_gutter, fresh) == worn_out
}

test "only a line that's worn out or can't be aimed calls for a move" {
  (_, held) = opener()
  fresh = Pattern.house.fresh()
  (tenths, board, spin, expected) = each(
    (47, 20, -325, true),
    (46, 10, -325, true),
    (46, 20, -325, false),
    (0, 20, -325, false),
    (80, 20, -200, false),
    (0, 20, 0, false),
  )

  said =
    advice(Drift { ..held, from_drying: tenths }, Shot { ..Pattern.house.tip, board, spin }, fresh)
  expect calls_for_a_move(said) == expected
}

test "a line is named only if it shows at least a tenth less traffic than the one to leave" {
  bowled = Shot { ..shot.straight_ball, board: 5 }
  earlier = List.filled(3, Track { bowler: :you, boards: List.filled(60, 5), places: [] })
  said = [24, 29, 30, 31].map(tenths => {
    suggestion(Line { shot: shot.straight_ball, traffic: tenths }, bowled, :house, earlier)
  })

  expect said == [
    "Fresh line is board 20, straight, with traffic 2.4.",
    "Fresh line is board 20, straight, with traffic 2.9.",
    none_fresher,
    none_fresher,
  ]
}

test "a weak hook is told to spin more, however far it drifts" {
  (_, held) = opener()
  weak = Shot { board: 20, angle: 0, speed: 22, spin: -325 }
  expect advice(Drift { ..held, from_drying: 80 }, weak, Pattern.house.fresh())
    .starts_with("The pins knock aside")
}

test "the weakest hooks that the coach sends to the pocket strike there at least half the time" {
  set_time_limit(120s)
  pattern = each(Pattern.house, Pattern.short, Pattern.long)
  (speed, spin) = each((12, 200), (15, -225), (18, 275), (20, -300), (22, 350))
  hook = Shot { board: 20, angle: 0, speed, spin }
  expect hook.drives() and not Shot { ..hook, spin: spin.abs() - 25 }.drives()
  aimed = trials.aimed_at(hook.pocket(), hook, pattern)
  expect 2 * trials.strikes(aimed, pattern.fresh()) >= trials.racks
}

// The board that the coach says to aim the dots at after a ball, if it names one.
fn advised_board(game: Game, number: Size) -> F64? {
  bowled = game.deliveries[number].shot
  said = advice(Drift.of(game, number), bowled, game.pattern.fresh())
  rest = try said.strip_prefix("For a strike, aim the dots about ")
  [count, _, way, ..] = rest.split(' ').list() else panic("the advice has another form")
  away = count.to_float() else panic("no figure")
  bowled.pocket() + if way == "left" { away } else { -away }
}

test "wherever the coach says to aim the dots, some angle takes them there" (
  pattern: Pattern,
  style: Shot,
  seed: u32,
) {
  set_time_limit(120s)
  line = each(pattern.tip, trials.aimed_at(style.pocket(), style, pattern))
  (game, fresh) = (trials.played(pattern, line, seed), pattern.fresh())
  reached = List
    .filled_by(401, step => Run.of(Shot { ..line, angle: 2 * step - 400 }, fresh))
    .filter_map(run => run.entry_board())

  for number, delivery in game.deliveries {
    if delivery.bowler == :rival or delivery.rack.size < 10 { continue }
    if advised_board(game, number) is some(advised) {
      expect reached.any(board => board.is_near(advised, 1.0))
    }

    // Nor does it give up on a line that has a board or two to spare on each side.
    drift = Drift.of(game, number)
    if advice(drift, line, fresh).starts_with("This line can't be aimed") {
      needed = line.pocket() - F64(drift.tenths()) / 10.0
      expect reached.all(board => board > needed - 2.0)
        or reached.all(board => board < needed + 2.0)
    }
  }
}

// The same hook, aimed at the pocket from the board whose dots cross the fewest earlier tracks.
fn moved_line(game: Game, bowled: Shot) -> Shot {
  fresh = game.pattern.fresh()
  used = Set.of(game.deliveries.flat_map(it => squares(Run.of(it.shot, it.oil))))
  lines = List
    .filled_by(39, at => Shot { ..bowled, board: at + 1 })
    .filter_map(stance => aim.at_board(bowled.pocket(), stance, fresh))

  lines.min_by(line => squares(Run.of(line, fresh)).count(it => used.has(it)))
    else panic("no board reaches the pocket")
}

fn squares(run: Run) -> List<(Int, Int)> {
  track = run.track()
  List.filled_by(track.size, foot => (Int(foot), Int(track[foot])))
}

// The opening line, moved and aimed as the coach's latest words say.
fn coached_line(game: Game) -> Shot {
  latest = game.latest_strike_ball(:you) else return game.pattern.tip
  bowled = game.deliveries[latest].shot
  said = advice(Drift.of(game, latest), bowled, game.pattern.fresh())
  if said.contains("Move to boards") { return moved_line(game, bowled) }
  trials.aimed_at(advised_board(game, latest) else return bowled, bowled, game.pattern)
}

test "following the coach scores well above ignoring the oil" {
  set_time_limit(180s)
  pattern = each(Pattern.house, Pattern.short, Pattern.long)
  straight = Shot { board: 18, angle: 0, speed: 22, spin: 0 }
  var over_straight = 0, over_opening = 0
  for seed in 0..20 {
    var game = Game(pattern, u32(seed))
    while game.turn() is some(bowler) {
      _ = game.bowl(match bowler {
        :you => trials.stubborn_shot(game, coached_line(game))
        :rival => Rival.rex.next_shot(game)
      })
    }

    coached = game.side(:you).card.total()
    over_straight += coached - trials.played(pattern, straight, seed).side(:you).card.total()
    over_opening += coached - trials.played(pattern, pattern.tip, seed).side(:you).card.total()
  }

  expect over_straight / 20 >= 20 and over_opening / 20 >= 20
}
