import test_tabs { BrowserTab, becomes_true, css, wait }
import ./helpers {
  finished_save, kept_game, marks, open_alley, open_saved, open_stored, readings, running_totals,
  says_game_was_lost, set_line, set_shot, storage_key, stored_game,
}
import ./rules/fixtures { game_after, one_pin_a_frame }
import ./rules/saved { SavedGame }

with test_tabs

test "a reload keeps the scores, the pins and the strike line" {
  tab = open_alley()
  helpers.bowl(tab)
  set_shot(tab, 1, 0, 12, 0)
  helpers.bowl(tab)
  before = tab.screen()
  tab.reload()
  expect tab.screen() == before
  helpers.bowl(tab)
  expect readings(tab) == ["1", "Straight", "12 mph", "None"]
}

test "a reload doesn't take back a ball that's rolling" {
  tab = open_alley()
  set_shot(tab, 1, 400, 22, 0)
  tab.click("Bowl")
  wait(500ms)
  tab.reload()
  expect marks(tab, "you")[0] == "–" and tab.is_enabled("Bowl")
}

test "the rival carries on after a reload" {
  tab = open_saved(one_pin_a_frame(2), :dot)
  expect tab.is_visible("Dot is bowling")
  expect becomes_true(20s, () => tab.is_enabled("Bowl"))
  expect marks(tab, "rival")[0] != ""
}

test "a save that can't be read gives a new game" {
  tab = open_alley()
  tab.store(
    :local,
    storage_key,
    `{"game":{"pattern":"house","rival":"rex","seed":1,"shots":[{"board":99}]}}`,
  )
  tab.reload()
  expect marks(tab, "you")[0] == "" and tab.is_enabled("Bowl")
}

// The page wrote this before it saved leaves. The player's card read 9–, X, X, X.
const older_save: Str = embed "older_save.json"

test "an older page's save gives a new game, and keeps the best score and the sound" {
  tab = open_stored(older_save)
  for _ in 0..2 {
    expect marks(tab, "you") + marks(tab, "rival") == List<Text>.filled(20, "")
    expect tab.is_enabled("Bowl") and tab.is_visible("Your best: 164") and tab.is_visible("Unmute")
    tab.reload()
  }

  helpers.bowl_gutter_ball(tab)
  tab.reload()
  expect marks(tab, "you")[0] == "–"
    and tab.is_visible("Your best: 164")
    and tab.is_visible("Unmute")
}

test "a game that was saved on an earlier visit comes back, with both cards as they were" {
  tab = open_stored(finished_save)
  expect marks(tab, "you").join(" ") == "X X 8/ 72 8/ 9/ 5/ 53 72 63"
  expect running_totals(tab, "you") == [28, 48, 65, 74, 93, 108, 123, 131, 140, 149]
  expect marks(tab, "rival").join(" ") == "X X X 9/ 9/ X X X 9/ 8/9"
  expect running_totals(tab, "rival") == [30, 59, 79, 98, 118, 148, 177, 197, 215, 234]
  expect tab.texts(css(".total")) == ["149", "234"] and tab.is_visible("Vera wins, 234 to 149")
  expect tab.has_text(css(".review header"), "33 balls carried off 10% of the oil")
}

test "a best score that can't be read doesn't cost the game" {
  damaged = finished_save.replace(`"best_score":164`, `"best_score":"high"`)
  expect damaged != finished_save
  tab = open_stored(damaged)
  expect tab.is_visible("Vera wins, 234 to 149") and tab.is_visible("Your best: 149")
  expect not says_game_was_lost(tab)
}

test "a save whose last ball left another pin gives a new game" {
  tab = open_stored(finished_save.replace("[10]]", "[7]]"))
  expect marks(tab, "you")[0] == "" and tab.is_enabled("Bowl") and tab.is_visible("Your best: 164")
}

fn lost_saves() -> List<Text> {
  [older_save, finished_save.replace("[10]]", "[7]]"), `{"game":7}`, "not json", ""]
}

test "the page says that a game was lost until it's bowled on, whatever else is done first" {
  set_time_limit(120s)
  tab = open_stored(lost_saves()[each(0..lost_saves().size)])
  expect says_game_was_lost(tab)
  set_shot(tab, 12, 100, 20, -400)
  tab.click(if tab.is_visible("Mute") { "Mute" } else { "Unmute" })
  tab.click("New game")
  tab.click("Cancel")
  wait(1m)
  expect says_game_was_lost(tab)
  tab.reload()
  expect says_game_was_lost(tab)
  tab.click("Bowl")
  expect not says_game_was_lost(tab)
  tab.reload()
  expect not says_game_was_lost(tab)
}

test "a new game ends the notice of a lost one, for good" {
  tab = open_stored(older_save)
  expect says_game_was_lost(tab) and tab.is_visible("Your best: 164")
  tab.click("New game")
  tab.click("Oil the lane")
  expect not says_game_was_lost(tab)
  tab.reload()
  expect not says_game_was_lost(tab) and tab.is_visible("Your best: 164")
}

test "the notice of a lost game goes when its tab catches up, and not when another mutes" {
  (idle, tab) = (open_stored(each(`{"game":7}`, older_save.replace("true", "false"))), open_alley())
  tab.click("Mute")
  expect becomes_true(2s, () => idle.is_visible("Unmute"))
  expect says_game_was_lost(idle) and says_game_was_lost(tab)
  helpers.bowl_gutter_ball(tab)
  expect becomes_true(2s, () => marks(idle, "you")[0] == "–")
  expect not says_game_was_lost(idle)
}

test "a ball ends the notice of a lost game even if it can't be saved" {
  tab = open_stored("not json")
  tab.set_storage_full(true)
  helpers.bowl(tab)
  expect marks(tab, "you")[0] == "X" and not says_game_was_lost(tab)
}

test "a first visit has no notice of a lost game, even after muting and a reload" {
  tab = open_alley()
  expect not says_game_was_lost(tab)
  tab.click("Mute")
  tab.reload()
  expect tab.is_visible("Unmute") and not says_game_was_lost(tab)
}

test "there's no notice of a lost game if none was saved, or it comes back" {
  tab = open_stored(
    each(
      `{"game":null}`,
      `{"best_score":"high","is_muted":3}`,
      "[]",
      `{"game":{"pattern":"long","rival":"dot","seed":1},"best_score":301}`,
    )
  )

  expect tab.is_enabled("Bowl") and not says_game_was_lost(tab)
}

test "a tab whose save is damaged under it keeps its game, and saves it again" {
  tab = open_saved(one_pin_a_frame(4), :dot)
  tab.store(:local, storage_key, "not json")
  wait(1s)
  expect marks(tab, "you")[0] == "1–" and not says_game_was_lost(tab)
  helpers.bowl_gutter_ball(tab)
  tab.reload()
  expect marks(tab, "you")[..2] == ["1–", "–"] and not says_game_was_lost(tab)
}

test "the page bowls just the balls that the rules do, on the same oil, across reloads" {
  set_time_limit(120s)
  var expected = game_after(:long, 9, [])
  tab = open_saved(expected, :dot)
  for ball in 0..6 {
    shot = Shot { board: 14 + ball, angle: 120, speed: 18, spin: -300 }
    set_line(tab, shot)
    helpers.bowl(tab)
    _ = expected.bowl(shot)
    while expected.turn() == Bowler.rival { _ = expected.bowl(Rival.dot.next_shot(expected)) }
    expect stored_game(tab) == SavedGame.of(expected, :dot)
    if ball % 3 == 1 { tab.reload() }
  }
}

test "a reload doesn't take back the rival's ball either" {
  tab = open_saved(one_pin_a_frame(2), :dot)
  wait(1500ms)
  expect tab.is_visible("Dot is bowling") and marks(tab, "rival")[0] == ""
  tab.reload()
  expect marks(tab, "rival")[0] != ""
}

test "the game that replaces a save has its rival and its pattern" {
  tab = open_stored(older_save.replace("house", "long").replace("rex", "vera"))
  expect marks(tab, "you")[0] == "" and tab.texts(css(".name")) == ["You", "Vera"]
  expect readings(tab) == ["15", "1.14° right", "18 mph", "300 rpm left"]
}

test "a game that's reloaded in its fifth frame has the same marks, pins and oil" {
  set_time_limit(120s)
  tab = open_alley()
  while marks(tab, "rival")[3] == "" { helpers.bowl(tab) }
  set_shot(tab, 20, 220, 17, -400)
  helpers.bowl(tab)
  shown = (marks(tab, "you"), marks(tab, "rival"), tab.texts(css(".standing text")))
  expect shown.0[4] != "" and shown.2.size < 10

  // The coach's figures come from the oil that the last ball met.
  coach = tab.texts(css(".coach > *"))
  expect coach[1].starts_with("Drifted")
  tab.reload()
  expect (marks(tab, "you"), marks(tab, "rival"), tab.texts(css(".standing text"))) == shown
  expect tab.texts(css(".coach > *")) == coach
}

test "the game goes on when nothing can be saved" {
  tab = open_alley()
  tab.set_storage_full(true)
  helpers.bowl(tab)
  expect marks(tab, "you")[0] == "X"
}

test "a game that outgrows the storage doesn't fall back to its last save" {
  tab = open_saved(one_pin_a_frame(4), :dot)
  tab.set_storage_full(true)
  helpers.bowl_gutter_ball(tab)
  tab.click("Mute")
  for _ in 0..2 { helpers.bowl_gutter_ball(tab) }
  expect marks(tab, "you")[..3] == ["1–", "––", "–"]
}

test "when two tabs bowl at once, the first ball counts and both show it" {
  set_time_limit(120s)
  (first, second) = (open_saved(one_pin_a_frame(1), :dot), open_alley())
  set_shot(first, 1, 400, 22, 0)
  set_shot(second, 20, 0, 18, 0)
  first.click("Bowl")
  second.click("Bowl")
  expect becomes_true(30s, () => first.is_enabled("Bowl") and second.is_enabled("Bowl"))
  expect marks(first, "you")[0] == "1–" and marks(first, "rival")[0] != ""
  expect second.screen() == first.screen()
  first.reload()
  expect second.screen() == first.screen()
}

test "an idle tab follows the game that's played in another, and a new game too" {
  set_time_limit(120s)
  (idle, tab) = (open_alley(), open_alley())
  set_shot(tab, 1, 0, 12, 0)
  for _ in 0..2 {
    helpers.bowl(tab)
    expect becomes_true(2s, () => idle.screen() == tab.screen())
  }

  tab.click("New game")
  tab.click("Vera")
  tab.click("Long")
  tab.click("Oil the lane")
  expect becomes_true(2s, () => idle.screen() == tab.screen())
}

test "muting in another tab leaves this one's line alone" {
  (tab, other) = (open_saved(one_pin_a_frame(4), :dot), open_alley())
  set_shot(tab, 12, 100, 20, -400)
  other.click("Mute")
  expect becomes_true(2s, () => tab.is_visible("Unmute"))
  expect readings(tab) == ["12", "1.00° right", "20 mph", "400 rpm left"]
}

test "a tab that was left in the middle of a ball doesn't undo the game when it's next shown" {
  set_time_limit(120s)
  forgotten = open_saved(one_pin_a_frame(5), :dot)
  forgotten.click("Bowl")
  wait(1s)
  forgotten.hide()

  tab = open_alley()
  expect becomes_true(20s, () => tab.is_enabled("Bowl"))
  for _ in 0..4 { helpers.bowl(tab) }
  (saved, cards) = (stored_game(tab), marks(tab, "you") + marks(tab, "rival"))
  tab.close()

  forgotten.show()
  expect becomes_true(20s, () => forgotten.is_enabled("Bowl"))
  expect stored_game(forgotten) == saved
  expect marks(forgotten, "you") + marks(forgotten, "rival") == cards
}

// What a player does in a tab before going to the other one.
type Visit = bowl_twice | bowl_and_leave | glance | watch | reload | new_game

fn pay(visit: Visit, tab: BrowserTab) {
  match visit {
    :bowl_twice => for _ in 0..2 {
      if tab.is_visible("Skip") { tab.click("Skip") }
      expect becomes_true(2s, () => tab.is_enabled("Bowl"))
      tab.click("Bowl")
    }
    :bowl_and_leave => if tab.is_enabled("Bowl") { tab.click("Bowl") }
    :glance => wait(1s)
    :watch => expect becomes_true(30s, () => tab.is_enabled("Bowl"))
    :reload => tab.reload()
    :new_game => {
      tab.click("New game")
      tab.click("Oil the lane")
    }
  }
}

test "whatever is done in two tabs, only New game takes a ball out of the save" {
  set_time_limit(120s)
  (first, second) = (Visit.all[each(0..Visit.all.size)], Visit.all[each(0..Visit.all.size)])
  tabs = [open_saved(one_pin_a_frame(5), :dot), open_alley()]
  for tab in tabs { tab.hide() }
  for at, visit in [first, second, :bowl_twice] {
    tab = tabs[at % 2]
    before = stored_game(tab) else panic("nothing is saved")
    tab.show()
    pay(visit, tab)
    tab.hide()
    after = stored_game(tab) else panic("the save has gone")
    if visit == :new_game { continue }
    expect after.seed == before.seed and after.shots.starts_with(before.shots)
    if visit == :bowl_twice { expect after.shots.size > before.shots.size }
  }
}

test "a new game in the middle of a ball leaves nothing of the old one" {
  tab = open_alley()
  tab.click("Bowl")
  wait(1s)
  tab.click("New game")
  expect tab.is_visible("This ends the game that you're playing.")
  tab.click("Vera")
  tab.click("Long")
  tab.click("Oil the lane")
  wait(10s)
  for _ in 0..2 {
    expect marks(tab, "you")[0] == "" and tab.texts(css(".name")) == ["You", "Vera"]
    expect readings(tab) == ["15", "1.14° right", "18 mph", "300 rpm left"]
    expect tab.is_enabled("Bowl")
    tab.reload()
  }
}

test "canceling a new game changes nothing" {
  tab = open_saved(one_pin_a_frame(4), :dot)
  tab.click("New game")
  tab.click("Vera")
  tab.click("Cancel")
  expect marks(tab, "you")[0] == "1–" and tab.texts(css(".name")) == ["You", "Dot"]
  tab.click("New game")
  expect tab.is_checked("Dot")
}

test "the best score only goes up, and outlasts the game" {
  (before, after) = each((4, "Your best: 10"), (150, "Your best: 150"))
  tab = open_saved(one_pin_a_frame(40), :dot, best_score: before)
  expect tab.is_visible("A tie, at 10 each") and tab.is_visible(after)
  tab.click("Play again")
  expect not tab.is_visible("This ends the game that you're playing.")
  tab.click("Oil the lane")
  expect tab.is_enabled("Bowl") and tab.is_visible(after)
}

test "a whole game of balls that are bowled as they're set has the marks that its seed gives" {
  set_time_limit(120s)
  (opponent, yours, theirs, verdict) = each(
    (
      Rival.dot,
      "X X X 9– 7– 7– 81 8– 9– 9/7",
      "8/ 71 8– X 62 62 8/ 5/ 71 9/7",
      "You win, 144 to 124",
    ),
    (Rival.rex, "X 9– 9– X X X 8– 9/ 8/ 8/6", "9/ 9/ 9/ X X 8/ 9/ X X 7/7", "Rex wins, 209 to 173"),
  )

  tab = open_saved(kept_game(0), opponent)
  while not tab.is_visible("Play again") { helpers.bowl(tab) }
  expect marks(tab, "you").join(" ") == yours and marks(tab, "rival").join(" ") == theirs
  expect tab.texts(css(".review h2")) == [verdict]
}
