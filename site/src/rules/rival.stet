// The computer's bowlers. Each aims for the lane as they last understood it, and has an unsteady
// hand.
import json { Json }
import random
import ./aim
import ./game { Game }
import ./oil { Oil }
import ./pin
import ./shot { Shot }
import ./vector { Vector }

// `wobble` is how far their angle typically strays, in hundredths of a degree. `lag` is how many
// balls it takes them to notice a change in the oil.
pub table Rival | label: Str | wobble: F64 | lag: Int | habit: Str {
  dot           | "Dot"      | 12.0        | 4        | "An easygoing left-hander who keeps to her own side."
  rex           | "Rex"      | 7.0         | 2        | "Throws a huge hook that sweeps across your line."
  vera          | "Vera"     | 3.0         | 0        | "Reads the lane, and bowls your line to use it up."
}

pub Rival is Json

// They practice their first ball more than their spares.
const spare_wobble = 2.0

// They move their feet sooner than aim wider than this. It's five of Dot's wobbles short of the
// widest angle, so a ball has room to stray either way.
const comfortable_angle = 340

// The ball meets the front pin at most this many inches off center, to send it into the others.
const widest_cut = 2.5

pub fn Rival.next_shot(self, game: Game) -> Shot {
  standing = game.side(:rival).standing
  is_full_rack = standing.size == 10
  planned = if is_full_rack { @strike_shot(game) } else { spare_shot(standing, game) }

  // The pinsetter's streams are the seed's own, so the rival draws from another.
  var rng = random.stream(-1 - Int(game.seed), game.deliveries.size)
  stray = rng.normal() * @wobble * if is_full_rack { 1.0 } else { spare_wobble }
  planned.nudged(angle: stray.round().to_int_clamped(-100, 100))
}

// If their own line can't reach the pocket any more, they fall back on the pattern's opening line.
fn Rival.strike_shot(self, game: Game) -> Shot {
  (oil, opening) = (@remembered_oil(game), game.pattern.opening_line)
  line_to_pocket(@style(game), oil) else line_to_pocket(opening, oil) else opening
}

// When a line needs too much angle, or can't get there at all, they move their feet toward the side
// that it hooks to.
fn line_to_pocket(style: Shot, oil: Oil) -> Shot? {
  var found: Shot? = none
  for moves in 0..=4 {
    stance = style.nudged(board: moves * if style.spin > 0 { -3 } else { 3 })
    aimed = aim.quickly_at(style.pocket(), stance, oil) else continue
    found = aimed
    if aimed.angle.abs() <= comfortable_angle { break }
  }

  found
}

fn Rival.style(self, game: Game) -> Shot {
  match self {
    :dot => Shot { board: 26, angle: 0, speed: 15, spin: 200 }
    :rex => Shot { board: 24, angle: 0, speed: 19, spin: -450 }
    :vera => borrowed_line(game)
  }
}

// The player's latest first ball, if it was a strong hook that knocked most of the pins down.
fn borrowed_line(game: Game) -> Shot {
  latest = game.latest_strike_ball(:you) else return game.pattern.opening_line
  yours = game.deliveries[latest]
  is_strong = yours.shot.spin.abs() >= 250 and yours.shot.drives()
  if is_strong and yours.felled() >= 7 { yours.shot } else { game.pattern.opening_line }
}

fn spare_shot(standing: [pin.Number], game: Game) -> Shot {
  front = pin.spot(standing.min() else panic("a spare needs a pin"))
  middle_x = standing.sum(number => pin.spot(number).x) / F64(standing.size)

  // A pin that's cut on its left flies to the right, so a wide leave is hit on the outside.
  spread = middle_x - front.x
  cut = if spread.abs() > 4.0 and standing.size == 2 { -spread } else { spread }
  target = Vector { ..front, x: front.x + cut.clamp(-widest_cut, widest_cut) }
  aim.quickly_through(target, shot.straight_ball, game.pattern.fresh())
}

fn Rival.remembered_oil(self, game: Game) -> Oil {
  noticed = game.deliveries.get(max(game.deliveries.size - @lag, 0)) else return game.oil
  noticed.oil
}
