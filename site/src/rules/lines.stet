// The lines that the player has set. They have one for a full rack and another for spares, so that
// picking off a spare doesn't lose the line that they're trying to keep.
import ./game { Game }
import ./shot { Shot }

// `has_no_fresh_line` says that Fresh line found no board, and that the player has neither changed
// their line nor bowled since.
pub type Lines { strike: Shot, spare: Shot, pub readonly has_no_fresh_line: Bool }

// The lines with which a game is taken up, whether it's new, reloaded or from another tab.
pub fn Lines.new(game: Game) -> Lines {
  latest = game.latest_strike_ball(:you)
  strike = if latest is some(number) {
    game.deliveries[number].shot
  } else {
    game.pattern.opening_line
  }

  Lines { strike, spare: shot.straight_ball, has_no_fresh_line: false }
}

pub fn Lines.current(self, is_spare: Bool) -> Shot {
  if is_spare { @spare } else { @strike }
}

pub fn Lines.set(edit self, line: Shot, is_spare: Bool) {
  if line != @current(is_spare) { @has_no_fresh_line = false }
  if is_spare { @spare = line } else { @strike = line }
}

pub fn Lines.note_no_fresh_line(edit self) { @has_no_fresh_line = true }
pub fn Lines.note_bowled(edit self) { @has_no_fresh_line = false }
