// What the browser keeps between visits.
import json { Json }
import storage
import ./rules/saved { SavedGame }

pub data Memory { game: SavedGame? = none, best_score: Int? = none, is_muted: Bool = false }
pub Memory is Json

fn recall(text: Str) -> Memory? { json.try_decode<Memory>(text) }

live slot = storage.slot("the-lane-is-changing", Memory {}, from_text: recall)

pub live game = @slot.value.game
pub live best_score = @slot.value.best_score
pub live is_muted = @slot.value.is_muted

// The save that this tab's game goes on from.
var seen_game = @game

// Whether another tab has saved a game since.
pub live has_newer_game = @game != @seen_game

pub fn mark_game_seen() { @seen_game = @game }

pub fn set_muted(muted: Bool) { @slot.change(it => it.is_muted = muted) }

pub fn keep_game(saved: SavedGame) {
  @slot.change(it => it.game = copy saved)
  mark_game_seen()
}

pub fn keep_score(score: Int) {
  @slot.change(it => it.best_score = max(score, it.best_score else 0))
}
