// What comes of a save that's damaged, or that an older page wrote.
import test_tabs { becomes_true, css, wait }
import ./helpers {
  are_tracks_on, bowl, bowl_gutter_ball, finished_save, kept_game, marks, open_alley, open_saved,
  open_stored, readings, says_game_was_lost, set_shot, storage_key,
}
import ./rules/fixtures { one_pin_a_frame }

const unreadable_game = `{"game":{"pattern":"house","rival":"rex","seed":1,"shots":[{"board":99}]},"best_score":212,"is_muted":true}`

test "a game that can't be read leaves the best score and the sound alone" with test_tabs {
  tab = open_stored(unreadable_game)
  expect marks(tab, "you")[0] == ""
    and tab.is_visible("Your best: 212")
    and tab.is_visible("Unmute")
  expect tab.is_enabled("Bowl") and says_game_was_lost(tab)
  bowl_gutter_ball(tab)
  expect not says_game_was_lost(tab)
  tab.reload()
  expect not says_game_was_lost(tab)
  expect marks(tab, "you")[0] == "–"
    and tab.is_visible("Your best: 212")
    and tab.is_visible("Unmute")
}

test "text that isn't JSON gives a new game, no best score and the sound on" with test_tabs {
  tab = open_stored(each("not json", unreadable_game.first_bytes(unreadable_game.size - 1)))
  expect marks(tab, "you")[0] == "" and tab.is_enabled("Bowl") and says_game_was_lost(tab)
  expect tab.count(css(".best")) == 0 and tab.is_visible("Mute")
}

test "a sound setting that can't be read doesn't cost the best score when it's set" with test_tabs {
  tab = open_stored(`{"best_score":212,"is_muted":"yes"}`)
  tab.click("Mute")
  tab.reload()
  expect tab.is_visible("Your best: 212") and tab.is_visible("Unmute")
}

test "a tracks setting that can't be read is off, and costs nothing else" with test_tabs {
  tab = open_saved(kept_game(11), :vera, best_score: 212)
  tab.click("Mute")
  tab.press("t")
  (cards, stored) = (marks(tab, "you"), tab.stored(:local, storage_key) else "")
  expect are_tracks_on(tab)
  tab.store(:local, storage_key, stored.replace(`"shows_tracks":true`, `"shows_tracks":"maybe"`))
  tab.reload()
  expect not are_tracks_on(tab) and marks(tab, "you") == cards and cards[3] == "72"
  expect tab.is_visible("Your best: 212") and tab.is_visible("Unmute")
  expect not says_game_was_lost(tab)
}

// The page wrote this before it saved leaves. The player's card read 9–, X, X, X.
const older_save: Str = embed "older_save.json"

test "an older page's save gives a new game, and keeps the best score and the sound"
    with test_tabs {
  tab = open_stored(older_save)
  for _ in 0..2 {
    expect marks(tab, "you") + marks(tab, "rival") == List<Text>.filled(20, "")
    expect tab.is_enabled("Bowl") and tab.is_visible("Your best: 164") and tab.is_visible("Unmute")
    tab.reload()
  }

  bowl_gutter_ball(tab)
  tab.reload()
  expect marks(tab, "you")[0] == "–"
    and tab.is_visible("Your best: 164")
    and tab.is_visible("Unmute")
}

test "the game that replaces a save has its rival and its pattern" with test_tabs {
  tab = open_stored(older_save.replace("house", "long").replace("rex", "vera"))
  expect marks(tab, "you")[0] == "" and tab.texts(css(".name")) == ["You", "Vera"]
  expect readings(tab) == ["15", "1.14° right", "18 mph", "300 rpm left"]
}

test "a best score that can't be read doesn't cost the game" with test_tabs {
  damaged = finished_save.replace(`"best_score":164`, `"best_score":"high"`)
  expect damaged != finished_save
  tab = open_stored(damaged)
  expect tab.is_visible("Vera wins, 234 to 149") and tab.is_visible("Your best: 149")
  expect not says_game_was_lost(tab)
}

test "a save whose last ball left another pin gives a new game" with test_tabs {
  tab = open_stored(finished_save.replace("[10]]", "[7]]"))
  expect marks(tab, "you")[0] == "" and tab.is_enabled("Bowl") and tab.is_visible("Your best: 164")
}

test "a tab whose save is damaged under it keeps its game, and saves it again" with test_tabs {
  tab = open_saved(one_pin_a_frame(4), :dot)
  tab.store(:local, storage_key, "not json")
  wait(1s)
  expect marks(tab, "you")[0] == "1–" and not says_game_was_lost(tab)
  bowl_gutter_ball(tab)
  tab.reload()
  expect marks(tab, "you")[..2] == ["1–", "–"] and not says_game_was_lost(tab)
}

fn lost_saves() -> List<Text> {
  [older_save, finished_save.replace("[10]]", "[7]]"), `{"game":7}`, "not json", ""]
}

test "the page says that a game was lost until it's bowled on, whatever else is done first"
    with test_tabs {
  set_time_limit(120s)
  tab = open_stored(lost_saves()[each(0..lost_saves().size)])
  expect says_game_was_lost(tab)
  set_shot(tab, 12, 100, 20, -400)
  tab.click(if tab.is_visible("Mute") { "Mute" } else { "Unmute" })
  tab.click("New game")
  tab.click("Cancel")
  wait(1m)
  expect says_game_was_lost(tab)
  tab.reload()
  expect says_game_was_lost(tab)
  tab.click("Bowl")
  expect not says_game_was_lost(tab)
  tab.reload()
  expect not says_game_was_lost(tab)
}

test "a new game ends the notice of a lost one, for good" with test_tabs {
  tab = open_stored(older_save)
  expect says_game_was_lost(tab) and tab.is_visible("Your best: 164")
  tab.click("New game")
  tab.click("Oil the lane")
  expect not says_game_was_lost(tab)
  tab.reload()
  expect not says_game_was_lost(tab) and tab.is_visible("Your best: 164")
}

test "the notice of a lost game goes when its tab catches up, and not when another mutes"
    with test_tabs {
  (idle, tab) = (open_stored(each(`{"game":7}`, older_save.replace("true", "false"))), open_alley())
  tab.click("Mute")
  expect becomes_true(2s, () => idle.is_visible("Unmute"))
  expect says_game_was_lost(idle) and says_game_was_lost(tab)
  bowl_gutter_ball(tab)
  expect becomes_true(2s, () => marks(idle, "you")[0] == "–")
  expect not says_game_was_lost(idle)
}

test "a ball ends the notice of a lost game even if it can't be saved" with test_tabs {
  tab = open_stored("not json")
  tab.set_storage_full(true)
  bowl(tab)
  expect marks(tab, "you")[0] == "X" and not says_game_was_lost(tab)
}

test "a first visit has no notice of a lost game, even after muting and a reload" with test_tabs {
  tab = open_alley()
  expect not says_game_was_lost(tab)
  tab.click("Mute")
  tab.reload()
  expect tab.is_visible("Unmute") and not says_game_was_lost(tab)
}

test "there's no notice of a lost game if none was saved, or it comes back" with test_tabs {
  tab = open_stored(
    each(
      `{"game":null}`,
      `{"best_score":"high","is_muted":3}`,
      "[]",
      `{"game":{"pattern":"long","rival":"dot","seed":1},"best_score":301}`,
    )
  )

  expect tab.is_enabled("Bowl") and not says_game_was_lost(tab)
}

fn best_of(stored: Str) -> Int? { recall(`{"best_score":` + stored + "}")?.best_score }

expect best_of("0") == 0 and best_of("300") == 300 and best_of("212.0") == 212
expect ["-1", "301", "212.5", `"212"`, "1e999"].all(stored => best_of(stored) is none)

// What may be stored where a game should be. A repeated name and deep nesting are still JSON.
type StoredGame =
  | sound(SavedGame)
  | other(json.Sample)
  | odd_shot(json.Sample)
  | repeated_name
  | deeply_nested

fn StoredGame.text(self) -> Text {
  opening = `{"pattern":"house","rival":"rex","seed":1,`
  match self {
    :sound(saved) => json.encode(saved)
    :other(sample) => sample.tree().json()
    :odd_shot(sample) => opening + `"shots":[{"board":` + sample.tree().json() + "}]}"
    :repeated_name => opening + `"seed":2}`
    :deeply_nested => "[".repeat(500) + "]".repeat(500)
  }
}

fn as_score(stored: json.Sample) -> Int? {
  match stored {
    :int(whole) if 0 <= whole <= 300 => whole
    :float(number) if 0.0 <= number <= 300.0 and number == number.floor() => number.to_int()
    else => none
  }
}

test "each part of a save is read, whatever is stored in the others" (
  stored: StoredGame,
  odd_score: json.Sample,
  odd_sound: json.Sample,
  odd_tracks: json.Sample,
) {
  score = each(odd_score, json.Sample.int(212))
  sound = each(odd_sound, json.Sample.bool(true))
  tracks = each(odd_tracks, json.Sample.bool(true))
  members = [
    "\"game\":{stored.text()}",
    "\"best_score\":{score.tree().json()}",
    "\"is_muted\":{sound.tree().json()}",
    "\"shows_tracks\":{tracks.tree().json()}",
  ]

  recalled = recall("\{{members.join(",")}}") else Memory {}
  expect recalled.game == if stored is :sound(saved) { saved } else { none }
  expect recalled.has_dropped_game == (stored is not :sound(_) and stored.text() != "null")
  expect recalled.best_score == as_score(score)
  expect recalled.is_muted == (sound is :bool(true))
  expect recalled.shows_tracks == (tracks is :bool(true))
}
