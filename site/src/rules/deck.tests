import ./pattern { Pattern }
import ./shot { Shot }
import ./trials

const house = Pattern.house.fresh()

fn run_at(board: F64, spin: shot.Spin) -> Run {
  Run.of(trials.aimed_at(board, Shot { board: 20, angle: 0, speed: 17, spin }, :house), house)
}

fn leave(run: Run, standing: [pin.Number], seed: Int = 0) -> List<pin.Number> {
  var rng = random.new(seed)
  Crash.of(run, rack(standing, edit rng), house).survivors(standing)
}

fn strikes_in_20(run: Run) -> Int {
  List.filled_by(20, seed => leave(run, pin.all, seed: seed)).count(left => left.is_empty())
}

test "a hook into either pocket usually strikes" {
  expect strikes_in_20(run_at(17.7, -325)) >= 16
  expect strikes_in_20(run_at(22.3, 325)) >= 16
}

test "a straight ball in the pocket seldom strikes, and nor does a hook on the nose" {
  expect strikes_in_20(run_at(17.7, 0)) < 5
  expect strikes_in_20(run_at(20.2, -325)) < 5
}

test "the head pin knocks a ball with no spin farther aside than one that bites" {
  turns = [0, -175, -325].map(spin => {
    crash = Crash.of(run_at(17.7, spin), [Pin { number: 1, position: pin.spot(1) }], house)
    crash.decks[10].ball.velocity.x - crash.decks[0].ball.velocity.x
  })

  expect turns[0] > turns[1] > turns[2] > 0.0
}

test "a ball fells the pin that it hits, and not one across the lane" {
  expect leave(run_at(4.0, 0), [7, 10]) == [7]
  expect leave(run_at(36.0, 0), [7, 10]) == [10]
  expect leave(run_at(20.0, 0), [7, 10]) == [7, 10]
}

test "a pin can be knocked into one that the ball never reaches" {
  expect leave(run_at(23.0, 0), [6]) == [6]
  expect leave(run_at(23.0, 0), [1, 6]) == []
}

test "a gutter ball fells nothing" {
  expect leave(Run.of(Shot { board: 3, angle: 100, speed: 17, spin: 0 }, house), pin.all) == pin.all
}

test "after any shot the deck comes to rest, and a pin counts only if it's down" (shot: Shot) {
  var rng = random.new(1)
  crash = Crash.of(Run.of(shot, house), rack(pin.all, edit rng), house)
  last = crash.decks[crash.decks.size - 1]
  expect last.is_still()
  for it in last.pins { expect crash.has_felled(it.number) == (it.tilt > 0.0) }
}

fn comes_to_rest(shot: Shot, seed: Int) -> Bool {
  var rng = random.new(seed)
  oil = Pattern.long.fresh()
  crash = Crash.of(Run.of(shot, oil), rack(pin.all, edit rng), oil)
  crash.decks[crash.decks.size - 1].is_still()
}

test "a slow ball with no spin doesn't stall among the pins" {
  (angle, seed) = each((18, 6), (10, 2), (-14, 11))
  expect comes_to_rest(Shot { board: 20, angle, speed: 12, spin: 0 }, seed)
}

// In tenths of a board.
type NearHeadPin = Int where 170 <= it <= 230

test "every ball that hits the head pin rolls on, and the deck comes to rest" (
  shot: Shot,
  target: NearHeadPin,
  seed: u32,
) {
  set_time_limit(120s)

  // The weakest ball is the likeliest to be stopped.
  bowled = each(shot, Shot { ..shot, speed: 12, spin: 0 })
  aimed = trials.aimed_at(F64(target) / 10.0, bowled, :long)
  for next in 0..5 { expect comes_to_rest(aimed, Int(seed) + next) }
}

test "the pinsetter puts each pin within 0.35 inches of its spot, either way" {
  var rng = random.new(1), errors = List<F64>()
  for _ in 0..50 {
    for it in rack(pin.all, edit rng) {
      error = it.position - pin.spot(it.number)
      errors.extend([error.x, error.y])
    }
  }

  expect errors.all(error => error.abs() <= 0.35)
  expect errors.any(error => error < -0.3) and errors.any(error => error > 0.3)
}

test "a ball that's in the gutter before the pins moves none of them" (shot: Shot, seed: u32) {
  run = Run.of(shot, house)
  if run.entry_board() is not none { return }
  var rng = random.new(seed)
  pins = rack(pin.all, edit rng)
  for deck in Crash.of(run, pins, house).decks { expect deck.pins == pins }
}

test "a pin that's scored ends flat or in the pit, and any other upright on the deck" (
  shot: Shot,
  target: NearHeadPin,
  seed: u32,
) {
  set_time_limit(120s)
  aimed = trials.aimed_at(F64(target) / 10.0, shot, :house)
  var rng = random.new(seed)
  crash = Crash.of(Run.of(aimed, house), rack(pin.all, edit rng), house)
  for it in crash.decks[crash.decks.size - 1].pins {
    if crash.has_felled(it.number) {
      expect it.tilt > 1.57 or it.position.y > 756.0
    } else {
      expect it.tilt == 0.0 and it.position.x.abs() <= 20.75 and it.position.y <= 756.0
    }
  }
}

test "with no pins in its way, the ball crosses the deck as its run does" (shot: Shot) {
  run = Run.of(shot, house)
  (from, decks) = (run.tick_at(arrival_y), Crash.of(run, [], house).decks)
  if run.entry_board() is none or run.balls[run.balls.size - 1].is_in_gutter() { return }
  for at, expected in run.balls[from..] {
    expect (decks[at].ball.position - expected.position).length() < 0.25
  }
}
