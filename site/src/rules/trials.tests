test "a fast, straight ball in the pocket strikes at most one time in three" {
  (line, fresh) = (Shot { board: 18, angle: 0, speed: 22, spin: 0 }, Pattern.house.fresh())
  expect (Run.of(line, fresh).entry_board() else 0.0).is_near(18.0, 0.001)
  expect 3 * strikes(line, fresh) <= racks
}

test "a straight ball from either corner strikes at most one time in three, all game" {
  set_time_limit(180s)
  (board, angle) = each((8, -82), (32, 82))
  tally = Tally.of(:long, Shot { board, angle, speed: 22, spin: 0 })
  expect 3 * tally.early <= tally.frames and 3 * tally.late <= tally.frames
}

test "a fast ball with a little spin doesn't keep winning" {
  set_time_limit(180s)
  (pattern, line) = each(
    (Pattern.house, Shot { board: 2, angle: -32, speed: 22, spin: -200 }),
    (Pattern.short, Shot { board: 8, angle: -70, speed: 22, spin: -25 }),
  )

  expect not Tally.of(pattern, line).keeps_winning()
}

test "the hooks whose drift Rex's smears come nearest to canceling don't keep winning" {
  set_time_limit(180s)
  (pattern, line) = each(
    (Pattern.short, Shot { board: 15, angle: 214, speed: 20, spin: -475 }),
    (Pattern.short, Shot { board: 17, angle: 240, speed: 20, spin: -500 }),
    (Pattern.house, Shot { board: 16, angle: 208, speed: 20, spin: -500 }),
  )

  expect not Tally.of(pattern, line).keeps_winning()
}

test "each pattern's opening line strikes at least three times in four" {
  pattern = each(Pattern.house, Pattern.short, Pattern.long)
  expect 4 * strikes(pattern.opening_line, pattern.fresh()) >= 3 * racks
}

test "each opening line strikes at least half the time early on, and doesn't keep winning" {
  set_time_limit(180s)
  pattern = each(Pattern.house, Pattern.short, Pattern.long)
  tally = Tally.of(pattern, pattern.opening_line)
  expect 2 * tally.early >= tally.frames and not tally.keeps_winning()
}

test "a ball with no spin picks up the 10 pin, on fresh oil and in the tenth frame" {
  pattern = each(Pattern.house, Pattern.short, Pattern.long)
  tenth = played(pattern, pattern.opening_line, 1).deliveries.first_where(it => it.frame == 9)
  oil: Oil = each(pattern.fresh(), tenth?.oil else panic("no tenth frame"))
  aimed = aim.quickly_through(pin.spot(10), Shot { ..shot.straight_ball, speed: each(12, 22) }, oil)
  var rng = random.new(1)
  for _ in 0..racks {
    expect Crash.of(Run.of(aimed, oil), deck.rack([10], edit rng), oil).has_felled(10)
  }
}

test "a line keeps winning if it starts at half, and holds more than two thirds of that" {
  expect Tally { early: 90, late: 61, frames: 180 }.keeps_winning()
  expect not Tally { early: 90, late: 60, frames: 180 }.keeps_winning()
  expect not Tally { early: 89, late: 89, frames: 180 }.keeps_winning()
}

// How far to the left of its pocket a line is aimed, in tenths of a board.
type Miss = Int where -15 <= it <= 15

fn near_pocket(line: Shot, miss: Miss, pattern: Pattern) -> Shot {
  aimed_at(line.pocket() + F64(miss) / 10.0, line, pattern)
}

test "no ball without spin strikes more than one time in three" (
  pattern: Pattern,
  line: Shot,
  miss: Miss,
) {
  straight = near_pocket(Shot { ..line, spin: 0 }, miss, pattern)
  mirrored = Shot { ..straight, board: 40 - straight.board, angle: -straight.angle }
  expect not strikes_over_a_third(each(straight, mirrored), pattern.fresh())
}

test "no line keeps winning if it's never changed" (pattern: Pattern, line: Shot, miss: Miss) {
  set_time_limit(180s)
  expect not keeps_winning(pattern, near_pocket(line, miss, pattern))
}

// The two tests above would pass if their searches never found anything, so these give each search
// something to find.
test "the search for a line that strikes too often agrees with a full count" {
  fresh = Pattern.house.fresh()
  lines = List.filled_by(21, step => Pattern.house.opening_line.nudged(angle: 3 * (step - 10)))
  found = lines.filter(line => strikes_over_a_third(line, fresh))
  expect found == lines.filter(line => 3 * strikes(line, fresh) > racks)
  expect 0 < found.size < lines.size
}

// The player sees the oil, and aims the opening line afresh at every full rack.
fn played_by_a_seer(seed: Int) -> Game {
  (pocket, line) = (lane.entry_place(lane.pocket), Pattern.short.opening_line)
  played_by(:short, seed, game => stubborn_shot(game, aim.quickly_through(pocket, line, game.oil)))
}

test "the search for a line that keeps winning finds a player who can see the oil" {
  set_time_limit(180s)
  expect is_lasting(seed => played_by_a_seer(seed))
}

test "a tally counts the player's first balls that left nothing, in frames 1–3 and 8–10" {
  for seed in 0..10 {
    game = played_by_a_seer(seed)
    struck = List.filled_by(10, frame => {
      game.deliveries.first_where(it => it.frame == frame)?.left.is_empty() == true
    })

    var tally = Tally { early: 10, late: 20, frames: 30 }
    tally.add(game)
    (early, late) = (struck[..3].count(it => it), struck[7..].count(it => it))
    expect tally == Tally { early: 10 + early, late: 20 + late, frames: 33 }
  }
}
