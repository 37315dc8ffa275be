// Brings the game back when the page opens, and saves it and the best score as it goes on.
import ./memory
import ./rules/game { Game }
import ./rules/rival { Rival }
import ./rules/saved { SavedGame }
import ./session

// The game that was in storage when the page opened, if it came back.
pub var brought_back = memory.game?.replayed()

// Whether the page opened on a save that didn't come back, and nothing has taken its place yet.
pub var has_lost_game = memory.had_game and @brought_back is none

pub fn save(game: Game, rival: Rival) {
  memory.keep_game(SavedGame.of(game, rival))
  @has_lost_game = false
}

// From now on, this tab goes on from the game that another has saved.
pub fn accept_stored_game() {
  memory.mark_game_seen()
  @has_lost_game = false
}

task keep_score {
  run while session.game.side(:you).card.is_full()

  memory.keep_score(session.game.side(:you).card.total())
}
