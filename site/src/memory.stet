// What the browser keeps between visits.
import json { Json }
import storage
import ./rules/saved { SavedGame }

const perfect_score = 300

// `has_dropped_game` stands in for a game that couldn't be read, until another is saved. Without
// it, pressing Mute would leave a save that looks as if it never had a game.
pub data Memory {
  game: SavedGame? = none,
  best_score: Int? = none,
  is_muted: Bool = false,
  has_dropped_game: Bool = false,
  shows_tracks: Bool = false,
}

pub Memory is Json

// Each part is read by itself, so that one that's damaged doesn't take the others with it.
fn recall(text: Str) -> Memory? {
  // A repeated name or deep nesting only spoils the part that it's in.
  options = json.Options { allow_duplicates: true, keep_deeper_raw: true }
  stored = json.parse_with(text, options) catch _ { return Memory { has_dropped_game: true } }
  with_game = only("game", stored)
  best = only("best_score", stored)?.best_score
  was_dropped = only("has_dropped_game", stored)?.has_dropped_game else false
  Memory {
    game: with_game?.game,
    best_score: if best is some(score) and 0 <= score <= perfect_score { score } else { none },
    is_muted: only("is_muted", stored)?.is_muted else false,
    has_dropped_game: with_game is none or was_dropped,
    shows_tracks: only("shows_tracks", stored)?.shows_tracks else false,
  }
}

// What would be read if this member were all that had been stored.
fn only(name: Str, stored: json.Doc) -> Memory? {
  json.try_decode<Memory>("\{{json.quote(name)}:{stored.at(name).json()}}")
}

live slot = storage.slot("the-lane-is-changing", Memory {}, from_text: recall)

pub live game = @slot.value.game
pub live best_score = @slot.value.best_score
pub live is_muted = @slot.value.is_muted
pub live shows_tracks = @slot.value.shows_tracks

// Whether a game was saved, even one that can't be read.
pub live had_game = @game is not none or @slot.value.has_dropped_game

// The save that this tab's game goes on from.
var seen_game = @game

// Whether another tab has saved a game since.
pub live has_newer_game = @game != @seen_game

pub fn mark_game_seen() { @seen_game = @game }

pub fn set_muted(muted: Bool) { @slot.change(it => it.is_muted = muted) }

pub fn set_shows_tracks(shows: Bool) { @slot.change(it => it.shows_tracks = shows) }

pub fn keep_game(saved: SavedGame) {
  @slot.change(it => (it.game, it.has_dropped_game) = (copy saved, false))
  mark_game_seen()
}

pub fn keep_score(score: Int) {
  @slot.change(it => it.best_score = max(score, it.best_score else 0))
}
