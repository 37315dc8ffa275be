import test_tabs { css }
import ./helpers {
  are_tracks_on, bowl_gutter_ball, kept_game, marks, open_saved, open_stored, says_game_was_lost,
  storage_key,
}

const unreadable_game = `{"game":{"pattern":"house","rival":"rex","seed":1,"shots":[{"board":99}]},"best_score":212,"is_muted":true}`

test "a game that can't be read leaves the best score and the sound alone" with test_tabs {
  tab = open_stored(unreadable_game)
  expect marks(tab, "you")[0] == ""
    and tab.is_visible("Your best: 212")
    and tab.is_visible("Unmute")
  expect says_game_was_lost(tab)
  bowl_gutter_ball(tab)
  expect not says_game_was_lost(tab)
  tab.reload()
  expect not says_game_was_lost(tab)
  expect marks(tab, "you")[0] == "–"
    and tab.is_visible("Your best: 212")
    and tab.is_visible("Unmute")
}

test "text that isn't JSON gives a new game, no best score and the sound on" with test_tabs {
  tab = open_stored(each("not json", unreadable_game.first_bytes(unreadable_game.size - 1)))
  expect marks(tab, "you")[0] == "" and tab.is_enabled("Bowl") and says_game_was_lost(tab)
  expect tab.count(css(".best")) == 0 and tab.is_visible("Mute")
}

test "a sound setting that can't be read doesn't cost the best score when it's set" with test_tabs {
  tab = open_stored(`{"best_score":212,"is_muted":"yes"}`)
  tab.click("Mute")
  tab.reload()
  expect tab.is_visible("Your best: 212") and tab.is_visible("Unmute")
}

test "a tracks setting that can't be read is off, and costs nothing else" with test_tabs {
  tab = open_saved(kept_game(11), :vera, best_score: 212)
  tab.click("Mute")
  tab.press("t")
  (cards, stored) = (marks(tab, "you"), tab.stored(:local, storage_key) else "")
  expect are_tracks_on(tab)
  tab.store(:local, storage_key, stored.replace(`"shows_tracks":true`, `"shows_tracks":"maybe"`))
  tab.reload()
  expect not are_tracks_on(tab) and marks(tab, "you") == cards and cards[3] == "72"
  expect tab.is_visible("Your best: 212") and tab.is_visible("Unmute")
  expect not says_game_was_lost(tab)
}

fn best_of(stored: Str) -> Int? { recall(`{"best_score":` + stored + "}")?.best_score }

expect best_of("0") == 0 and best_of("300") == 300 and best_of("212.0") == 212
expect ["-1", "301", "212.5", `"212"`, "1e999"].all(stored => best_of(stored) is none)

// What may be stored where a game should be. A repeated name and deep nesting are still JSON.
type StoredGame =
  | sound(SavedGame)
  | other(json.Sample)
  | odd_shot(json.Sample)
  | repeated_name
  | deeply_nested

fn StoredGame.text(self) -> Text {
  opening = `{"pattern":"house","rival":"rex","seed":1,`
  match self {
    :sound(saved) => json.encode(saved)
    :other(sample) => sample.tree().json()
    :odd_shot(sample) => opening + `"shots":[{"board":` + sample.tree().json() + "}]}"
    :repeated_name => opening + `"seed":2}`
    :deeply_nested => "[".repeat(500) + "]".repeat(500)
  }
}

fn as_score(stored: json.Sample) -> Int? {
  match stored {
    :int(whole) if 0 <= whole <= 300 => whole
    :float(number) if 0.0 <= number <= 300.0 and number == number.floor() => number.to_int()
    else => none
  }
}

test "each part of a save is read, whatever is stored in the others" (
  stored: StoredGame,
  odd_score: json.Sample,
  odd_sound: json.Sample,
  odd_tracks: json.Sample,
) {
  score = each(odd_score, json.Sample.int(212))
  sound = each(odd_sound, json.Sample.bool(true))
  tracks = each(odd_tracks, json.Sample.bool(true))
  members = [
    "\"game\":{stored.text()}",
    "\"best_score\":{score.tree().json()}",
    "\"is_muted\":{sound.tree().json()}",
    "\"shows_tracks\":{tracks.tree().json()}",
  ]

  recalled = recall("\{{members.join(",")}}") else Memory {}
  expect recalled.game == if stored is :sound(saved) { saved } else { none }
  expect recalled.has_dropped_game == (stored is not :sound(_) and stored.text() != "null")
  expect recalled.best_score == as_score(score)
  expect recalled.is_muted == (sound is :bool(true))
  expect recalled.shows_tracks == (tracks is :bool(true))
}
