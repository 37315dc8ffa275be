// A game between the player and the rival, who take turns on one lane. Both bowl through `bowl`.
import random
import ./ball { Run }
import ./deck { Crash }
import ./lane
import ./oil { Oil }
import ./pattern { Pattern }
import ./pin { Pin }
import ./score { Card, Mark }
import ./shot { Shot }

pub type Bowler = you | rival

// The card and the deck always agree about how many pins are standing.
pub type Side { pub readonly card: Card, pub readonly standing: List<pin.Number> }
  claim @standing.size == @card.standing()
  claim if @standing.size == 10 { @standing == pin.all }

fn Side.new() -> Side { Side { card: Card(), standing: pin.all } }

fn Side.record(edit self, crash: Crash) -> Mark {
  require not @card.is_full()
  claim @card.balls == old @card.balls + [(old @standing).count(it => crash.has_felled(it))]

  // A fallen pin stays down until the frame is over or the rack is cleared, and then all ten are
  // set.
  spec survivors = (old @standing).filter(number => not crash.has_felled(number))
  claim @standing
    == if @card.is_full() {
      []
    } else if survivors.is_empty() or not @card.is_mid_frame() {
      pin.all
    } else {
      survivors
    }

  claim result.suits((old @standing).size, survivors.size)
  claim result == @card.marks(old @card.frame()).last()

  frame = @card.frame()
  left = crash.survivors(@standing)
  @card.record(@standing.size - left.size)
  @standing = match @card.standing() {
    0 => []
    10 => pin.all
    else => left
  }

  @card.marks(frame).last() else panic("the ball wasn't recorded")
}

// A ball that has been bowled, with the oil and the pins as it found them. `carried_off` is the
// drops that left the lane on it.
pub data Delivery {
  bowler: Bowler,
  frame: Size,
  shot: Shot,
  oil: Frozen<Oil>,
  rack: List<Pin>,
  left: List<pin.Number>,
  mark: Mark,
  carried_off: Int,
}

pub fn Delivery.felled(self) -> Int { @rack.size - @left.size }

// A game has twenty turns, each of which is one bowler's frame.
spec fn Delivery.turn_number(self) -> Int {
  2 * @frame + if @bowler == :you { 0 } else { 1 }
}

// All that happened to one ball, tick by tick, for the page to play back.
pub data Film { run: Run, crash: Crash }

pub type Game {
  pub readonly pattern: Pattern,
  pub readonly seed: u32,
  pub readonly oil: Oil,
  pub readonly deliveries: List<Delivery>,
  you: Side,
  rival: Side,
}
  // Oil is never added, so no ball finds more of it than any ball before.
  claim every earlier in @deliveries { @oil.amount() <= earlier.oil.amount() }
  claim every later in 0..@deliveries.size {
    every earlier in 0..later {
      @deliveries[later].oil.amount() <= @deliveries[earlier].oil.amount()
    }
  }
  // Every drop that was laid is on the lane, or left it on a ball.
  claim @oil.amount() + @deliveries.sum(it => it.carried_off) == @pattern.fresh().amount()
  // The player finishes each frame before the rival starts it, and the rival before the next.
  claim 0 <= @you.card.frames_done() - @rival.card.frames_done() <= 1
  claim not if @you.card.frames_done() == @rival.card.frames_done() {
    @rival.card.is_mid_frame()
  } else {
    @you.card.is_mid_frame()
  }
  claim every later in 0..@deliveries.size {
    every earlier in 0..later {
      @deliveries[earlier].turn_number() <= @deliveries[later].turn_number()
    }
  }
  claim every it in @deliveries {
    it.turn_number() <= @you.card.frames_done() + @rival.card.frames_done()
  }
  // A card has the pins that its own bowler's balls felled, and nothing else.
  claim @you.card.balls == felled_by(:you, @deliveries)
  claim @rival.card.balls == felled_by(:rival, @deliveries)
  // Nothing changes a game without adding a ball to it, or rewrites the balls that it has.
  claim every method { identical(self, old self) or @goes_on_from(old self) }

spec fn Game.goes_on_from(self, earlier: Game) -> Bool {
  @pattern == earlier.pattern
    and @seed == earlier.seed
    and @deliveries.size > earlier.deliveries.size
    and identical(@deliveries[..earlier.deliveries.size], earlier.deliveries[..])
}

spec fn felled_by(bowler: Bowler, deliveries: [Delivery]) -> [Int] {
  opaque

  deliveries.filter(it => it.bowler == bowler).map(it => it.rack.size - it.left.size)
}

proof fn felled_by_grows(earlier: [Delivery], last: Delivery) {
  claim every who: Bowler {
    felled_by(who, earlier + [last])
      == felled_by(who, earlier)
        + if last.bowler == who { [last.rack.size - last.left.size] } else { [] }
  }
}

pub fn Game.new(pattern: Pattern, seed: u32) -> Game {
  claim result.pattern == pattern and result.seed == seed
  claim result.oil == pattern.fresh() and result.deliveries.is_empty()

  Game { pattern, seed, oil: pattern.fresh(), deliveries: [], you: Side(), rival: Side() }
}

pub fn Game.side(self, bowler: Bowler) -> read Side {
  claim result == match bowler {
    :you => @you
    :rival => @rival
  }

  if bowler == :you { @you } else { @rival }
}

// The player bowls each frame first. It's nobody's turn once the game is over.
pub fn Game.turn(self) -> Bowler? {
  claim (result is none) == (@you.card.is_full() and @rival.card.is_full())
  claim if result is some(bowler) { not @side(bowler).card.is_full() }
  claim (result == Bowler.rival) == (@rival.card.frames_done() < @you.card.frames_done())

  if not @you.card.is_full() and @you.card.frame() <= @rival.card.frame() { return :you }
  if @rival.card.is_full() { none } else { :rival }
}

// The position among the deliveries of a bowler's latest ball at all ten pins.
pub fn Game.latest_strike_ball(self, bowler: Bowler) -> Size? {
  claim every at, it in @deliveries {
    if it.bowler == bowler and it.rack.size == 10 { result is some(latest) and at <= latest }
  }

  claim if result is some(at) {
    @deliveries[at].bowler == bowler and @deliveries[at].rack.size == 10
  }

  @deliveries.find_last_where(it => it.bowler == bowler and it.rack.size == 10)
}

// The pins that are set for the next ball. The seed places them, so a game can be bowled again
// from its shots alone.
pub fn Game.rack(self) -> List<Pin> {
  claim result.map(it => it.number)
    == if @turn() is some(bowler) { @side(bowler).standing } else { [] }
  claim every it in result { not it.has_fallen and it.tilt == 0.0 }

  bowler = @turn() else return []
  var rng = random.stream(@seed, @deliveries.size)
  deck.rack(@side(bowler).standing, edit rng)
}

spec fn Game.latest(self) -> Delivery {
  require @deliveries.size > 0

  @deliveries[@deliveries.size - 1]
}

pub fn Game.bowl(edit self, shot: Shot) -> Film {
  require @turn() is not none

  // The ball leaves as it was set, on the oil as it lies, and runs into the pins that were set.
  claim identical(result.run, Run.of(shot, old @oil))
  claim identical(result.crash, Crash.of(result.run, old @rack(), old @oil))
  claim lane.is_on_board(result.run.balls[0].position.x, shot.board)

  // It's added to the history just as it happened.
  claim @deliveries.size == old @deliveries.size + 1
  claim identical(@deliveries, old @deliveries + [@latest()])
  claim @latest().bowler == old @turn()
    and @latest().frame == (old self).side(@latest().bowler).card.frame()
  claim @latest().shot == shot
    and @latest().oil == Frozen.of(old @oil)
    and identical(@latest().rack, old @rack())
  claim @latest().left == (old self).side(@latest().bowler).standing
    .filter(number => not result.crash.has_felled(number))

  // The ball's grip at each tick comes from the oil beneath it, as the earlier balls have left it.
  spec balls = result.run.balls
  claim every next in 1..balls.size {
    balls[next].grip == ball.grip_on((old @oil).beneath(balls[next - 1].position))
  }

  // Whoever bowls it, it adds no oil, and it takes some away if there's any on its track.
  spec track = result.run.track()
  claim @oil.amount() <= old @oil.amount()
  claim if any foot in 0..track.size { (old @oil).at(foot, track[foot]) > 0 } {
    @oil.amount() < old @oil.amount()
  }

  // The lane is worn along this ball's track, and every drop is accounted for.
  claim @oil == (old @oil).worn(track)
  claim @oil.amount() + @latest().carried_off == old @oil.amount()

  // No oil moves toward the bowler, and none that's more than two boards from the track.
  claim every end in 0..=@oil.squares.size {
    @oil.squares[..end].sum() <= (old @oil).squares[..end].sum()
  }

  claim every at in 0..@oil.squares.size {
    oil.is_on_track(at, track) or @oil.squares[at] == (old @oil).squares[at]
  }

  // Its bowler is credited with just the pins that fell, and the other with nothing.
  claim every who: Bowler {
    before = (old self).side(who)
    fell = before.standing.count(number => result.crash.has_felled(number))
    @side(who).card.balls == before.card.balls + if old @turn() == who { [fell] } else { [] }
  }

  // Its mark suits the pins, and is the one on the card.
  claim @latest().mark.suits(@latest().rack.size, @latest().left.size)
  claim @latest().mark == @side(@latest().bowler).card.marks(@latest().frame).last()

  // Its bowler next faces what it left, a new rack or nothing, and the other's pins are left alone.
  claim [@latest().left, pin.all, []].has(@side(@latest().bowler).standing)
  claim every who: Bowler { old @turn() == who or @side(who) == (old self).side(who) }

  bowler = @turn() else panic("the game is over")
  rack = @rack()
  prove rack.size == @side(bowler).standing.size
  run = Run.of(shot, @oil)
  crash = Crash.of(run, rack, @oil)
  frame = @side(bowler).card.frame()
  left = crash.survivors(@side(bowler).standing)
  edit side = if bowler == :you { @you } else { @rival }
  mark = side.record(crash)
  prove side.card.balls == (old self).side(bowler).card.balls + [rack.size - left.size]
  found = Frozen.of(@oil)

  // The ball never comes back to a square, so it's the same to move the oil once it has passed.
  carried_off = @oil.wear(run.track())
  @deliveries.push(Delivery { bowler, frame, shot, oil: found, rack, left, mark, carried_off })
  proof felled_by_grows(old @deliveries, @deliveries[@deliveries.size - 1])
  Film { run, crash }
}
