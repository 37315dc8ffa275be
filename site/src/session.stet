// The game that's on the page, and the order in which things happen in it.
import ./aiming
import ./memory
import ./other_tabs
import ./playback { Playback }
import ./projector
import ./rules/game { Bowler, Game }
import ./rules/pattern { Pattern }
import ./rules/rival { Rival }
import ./rules/shot { Shot }
import ./rules/track
import ./saving
import ./sound

// The game as far as the player has seen it. A ball joins it once its pins have stopped.
pub var game = saving.brought_back else new_game(memory.game?.pattern else :house)
pub var rival = memory.game?.rival else Rival.rex

pub live is_spare = 0 < @game.side(:you).standing.size < 10
pub live can_bowl = @game.turn() == Bowler.you and not take_turns.running
pub live can_bowl_at_ten = @can_bowl and not @is_spare
pub live is_busy = take_turns.running
pub live is_over = @game.turn() is none and not take_turns.running

pub live pattern = @game.pattern
pub live fresh_oil = Frozen.of(@pattern.fresh())
pub live tracks = track.all_in(@game)

fn new_game(oiled: Pattern) -> Game { Game(oiled, u32(Random.below(1 << 32))) }

pub fn start(chosen_pattern: Pattern, chosen_rival: Rival) {
  take_turns.stop()
  projector.clear()
  take_up(new_game(chosen_pattern), chosen_rival)
  saving.save(@game, @rival)
}

// Puts another game in this one's place.
pub fn take_up(other: Game, its_rival: Rival) {
  (@game, @rival) = (other, its_rival)
  aiming.reset()
}

// The page may have been closed in the middle of the rival's turn.
task resume {
  if @game.turn() == Bowler.rival { take_turns(none) }
}

pub fn bowl() {
  if not @can_bowl { return }
  sound.wake()
  aiming.note_bowled()
  take_turns(aiming.line)
}

// Jumps to the player's next ball.
pub fn skip() { projector.set_skipping(take_turns.running) }

pub fn name_of(bowler: Bowler) -> Text {
  if bowler == :you { "You" } else { @rival.label }
}

// Plays the player's shot, if there is one, and then any balls that are the rival's.
action take_turns(yours: Shot?) {
  skip if running

  projector.set_skipping(false)
  if yours is some(shot) { await deliver(shot) }
  while @game.turn() == Bowler.rival {
    await projector.pull_back()
    await deliver(@rival.next_shot(@game))
  }

  await projector.pull_back()
}

fn deliver(shot: Shot) {
  // Saving this ball would undo what another tab has bowled.
  if other_tabs.newer_game() is some(newer) {
    other_tabs.catch_up(newer)
    return
  }

  var next = @game
  film = next.bowl(shot)

  // It's saved before it's shown, so that a reload can't take back a bad ball.
  saving.save(next, @rival)

  number = @game.deliveries.size
  delivery = next.deliveries[number]
  dots = if delivery.bowler == :you { playback.line_of(aiming.dots) } else { [] }
  await projector.show(Playback { number, delivery, film, dots })
  @game = next
  await projector.linger()
}
