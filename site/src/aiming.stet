// The line that the player is setting, what the page shows of it, and the ways to change it.
import ./memory
import ./rules/aim
import ./rules/ball { Run }
import ./rules/coaching
import ./rules/fresh_line
import ./rules/lines { Lines }
import ./rules/shot { Shot }
import ./rules/traffic
import ./rules/vector { Vector }
import ./session

pub var player_lines = Lines(session.game)

pub live line = @player_lines.current(session.is_spare)
pub live has_no_fresh_line = @player_lines.has_no_fresh_line

// Where the player's line would go if nobody had bowled yet.
pub live dots = Run.of(@line, session.fresh_oil)

pub live line_traffic = traffic.on(@dots, session.pattern, session.tracks)

// Aiming from every board is slow, so it follows just these two parts of the line, and not a drag.
live speed = @line.speed
live spin = @line.spin
live candidates = fresh_line.candidates(@speed, @spin, session.pattern, session.tracks)

// What Fresh line would set now.
pub live least_used_line = if session.can_bowl_at_ten {
  fresh_line.least_used(@candidates, @line.board)
} else {
  none
}

// What the coach's button would set. It tries every angle, so it follows the game and not the line.
pub live offer = if session.can_bowl_at_ten { coaching.offer_in(session.game) } else { none }

// The session calls these two as it takes up another game, and as the player bowls.
pub fn reset() { @player_lines = Lines(session.game) }
pub fn note_bowled() { @player_lines.note_bowled() }

pub fn set_line(shot: Shot) {
  if session.can_bowl { @player_lines.set(shot, session.is_spare) }
}

pub fn put_back(earlier: Lines) {
  if session.can_bowl { @player_lines = earlier }
}

// Turns the line so that its dots pass through a place.
pub fn aim_at(place: Vector) {
  set_line(aim.quickly_through(place, @line, session.fresh_oil))
}

pub fn take_fresh_line() {
  if not session.can_bowl_at_ten { return }
  if @least_used_line is some(found) {
    set_line(found.shot)
  } else {
    @player_lines.note_no_fresh_line()
  }
}

pub fn take_offer() {
  // The button never changes a game, on the page or in storage.
  claim identical(session.game, old session.game)
  claim memory.keep_game never called and session.take_turns never called

  if @offer is some(offer) { set_line(offer.shot) }
}
