// A browser has one game, which all of its tabs show.
import ./memory
import ./rules/game { Bowler, Game }
import ./saving
import ./session

// The game that another tab has saved since this one last did, or last caught up.
pub fn newer_game() -> Game? {
  if memory.has_newer_game { memory.game?.replayed() } else { none }
}

pub fn catch_up(newer: Game) {
  saving.accept_stored_game()
  session.take_up(newer, memory.game?.rival else session.rival)
}

task follow {
  run while not session.is_busy
  restart on memory.game

  // The rival's turn is left to the tab that's playing it.
  if newer_game() is some(newer) and newer.turn() != Bowler.rival { catch_up(newer) }
}
