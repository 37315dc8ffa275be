// The game that's on the page, and the order in which things happen in it.
import ./memory
import ./playback { Playback }
import ./projector
import ./rules/aim
import ./rules/ball { Run }
import ./rules/coaching
import ./rules/fresh_line
import ./rules/game { Bowler, Game }
import ./rules/pattern { Pattern }
import ./rules/rival { Rival }
import ./rules/saved { SavedGame }
import ./rules/shot { Shot }
import ./rules/track
import ./rules/traffic
import ./rules/vector { Vector }
import ./sound

var brought_back = memory.game?.replayed()

// The game as far as the player has seen it. A ball joins it once its pins have stopped.
pub var game = @brought_back else new_game(memory.game?.pattern else :house)
pub var rival = memory.game?.rival else Rival.rex

// Whether the page opened on a save that didn't come back, and nothing has taken its place yet.
pub var has_lost_game = memory.had_game and @brought_back is none

// The player has one line for a full rack and another for spares, so that picking off a spare
// doesn't lose the line that they're trying to keep.
var strike_line = last_strike_line(@game)
var spare_line = shot.straight_ball

// Whether Fresh line found no board, and the player has neither changed their line nor bowled
// since.
pub var has_no_fresh_line = false

pub live is_spare = 0 < @game.side(:you).standing.size < 10
pub live line = if @is_spare { @spare_line } else { @strike_line }
pub live can_bowl = @game.turn() == Bowler.you and not take_turns.running
pub live can_bowl_at_ten = @can_bowl and not @is_spare
pub live is_busy = take_turns.running
pub live is_over = @game.turn() is none and not take_turns.running

live pattern = @game.pattern
pub live fresh_oil = Frozen.of(@pattern.fresh())

// Where the player's line would go if nobody had bowled yet.
pub live guide = Run.of(@line, @fresh_oil)

pub live tracks = track.all_in(@game)
pub live line_traffic = traffic.on(@guide, @pattern, @tracks)

// Aiming from every board is slow, so it follows just these two parts of the line, and not a drag.
live speed = @line.speed
live spin = @line.spin
live candidates = fresh_line.candidates(@speed, @spin, @pattern, @tracks)

// What Fresh line would set now.
pub live suggestion = if @can_bowl_at_ten {
  fresh_line.least_used(@candidates, @line.board)
} else {
  none
}

// What the coach's button would set. It tries every angle, so it follows the game and not the line.
pub live offer = if @can_bowl_at_ten { coaching.offer_in(@game) } else { none }

fn new_game(oiled: Pattern) -> Game { Game(oiled, u32(Random.below(1 << 32))) }

fn last_strike_line(resumed: Game) -> Shot {
  resumed.deliveries[resumed.latest_strike_ball(:you) else return resumed.pattern.tip].shot
}

pub fn start(chosen_pattern: Pattern, chosen_rival: Rival) {
  take_turns.stop()
  (@game, @rival) = (new_game(chosen_pattern), chosen_rival)
  projector.clear()
  (@strike_line, @spare_line) = (chosen_pattern.tip, shot.straight_ball)
  @has_no_fresh_line = false
  save(@game)
}

fn save(latest: Game) {
  memory.keep_game(SavedGame.of(latest, @rival))
  @has_lost_game = false
}

// The page may have been closed in the middle of the rival's turn.
task resume {
  if @game.turn() == Bowler.rival { take_turns(none) }
}

// A browser has one game, which all of its tabs show.
task follow_other_tabs {
  run while not take_turns.running
  restart on memory.game

  // The rival's turn is left to the tab that's playing it.
  if newer_game() is some(newer) and newer.turn() != Bowler.rival { catch_up(newer) }
}

fn newer_game() -> Game? {
  if memory.has_newer_game { memory.game?.replayed() } else { none }
}

fn catch_up(newer: Game) {
  memory.mark_game_seen()
  @has_lost_game = false
  (@game, @rival) = (newer, memory.game?.rival else @rival)
  (@strike_line, @spare_line) = (last_strike_line(newer), shot.straight_ball)
  @has_no_fresh_line = false
}

task keep_score {
  run while @game.side(:you).card.is_full()

  memory.keep_score(@game.side(:you).card.total())
}

pub fn set_line(shot: Shot) {
  if not @can_bowl { return }
  if shot != @line { @has_no_fresh_line = false }
  if @is_spare { @spare_line = shot } else { @strike_line = shot }
}

// All that setting a line changes, for a touch that may have to be undone.
pub type Setup { line: Shot, has_no_fresh_line: Bool }

pub fn setup() -> Setup { Setup { line: @line, has_no_fresh_line: @has_no_fresh_line } }

pub fn put_back(earlier: Setup) {
  if not @can_bowl { return }
  set_line(earlier.line)
  @has_no_fresh_line = earlier.has_no_fresh_line
}

pub fn take_fresh_line() {
  if not @can_bowl_at_ten { return }
  if @suggestion is some(found) { set_line(found.shot) } else { @has_no_fresh_line = true }
}

pub fn take_offer() {
  // The button never changes a game, on the page or in storage.
  claim identical(@game, old @game)
  claim memory.keep_game never called and take_turns never called

  if @offer is some(offer) { set_line(offer.shot) }
}

// Turns the line so that its guide passes through a place.
pub fn aim_at(place: Vector) { set_line(aim.quickly_through(place, @line, @fresh_oil)) }

pub fn bowl() {
  if not @can_bowl { return }
  sound.wake()
  @has_no_fresh_line = false
  take_turns(@line)
}

// Jumps to the player's next ball.
pub fn skip() { projector.set_skipping(take_turns.running) }

pub fn name_of(bowler: Bowler) -> Text {
  if bowler == :you { "You" } else { @rival.label }
}

// Plays the player's shot, if there is one, and then any balls that are the rival's.
action take_turns(yours: Shot?) {
  skip if running

  projector.set_skipping(false)
  if yours is some(shot) { await deliver(shot) }
  while @game.turn() == Bowler.rival {
    await projector.pull_back()
    await deliver(@rival.next_shot(@game))
  }

  await projector.pull_back()
}

fn deliver(shot: Shot) {
  // Saving this ball would undo what another tab has bowled.
  if newer_game() is some(newer) {
    catch_up(newer)
    return
  }

  var next = @game
  film = next.bowl(shot)

  // It's saved before it's shown, so that a reload can't take back a bad ball.
  save(next)

  number = @game.deliveries.size
  delivery = next.deliveries[number]
  guide_line = if delivery.bowler == :you { playback.line_of(@guide) } else { [] }
  await projector.show(Playback { number, delivery, film, guide: guide_line })
  @game = next
  await projector.linger()
}
