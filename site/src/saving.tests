// What a reload brings back, and what happens when the browser refuses to save.
import test_tabs { becomes_true, css, wait }
import ./helpers {
  bowl, bowl_gutter_ball, finished_save, marks, open_alley, open_saved, open_stored, readings,
  running_totals, set_line, set_shot, stored_game,
}
import ./rules/fixtures { game_after, one_pin_a_frame }
import ./rules/game { Bowler }
import ./rules/rival { Rival }
import ./rules/saved { SavedGame }
import ./rules/shot { Shot }

with test_tabs

test "a reload keeps the scores, the pins and the strike line" {
  tab = open_alley()
  bowl(tab)
  set_shot(tab, 1, 0, 12, 0)
  bowl(tab)
  before = tab.screen()
  tab.reload()
  expect tab.screen() == before
  bowl(tab)
  expect readings(tab) == ["1", "Straight", "12 mph", "None"]
}

test "a reload doesn't take back a ball that's rolling" {
  tab = open_alley()
  set_shot(tab, 1, 400, 22, 0)
  tab.click("Bowl")
  wait(500ms)
  tab.reload()
  expect marks(tab, "you")[0] == "–" and tab.is_enabled("Bowl")
}

test "a reload doesn't take back the rival's ball either" {
  tab = open_saved(one_pin_a_frame(2), :dot)
  wait(1500ms)
  expect tab.is_visible("Dot is bowling") and marks(tab, "rival")[0] == ""
  tab.reload()
  expect marks(tab, "rival")[0] != ""
}

test "the rival carries on after a reload" {
  tab = open_saved(one_pin_a_frame(2), :dot)
  expect tab.is_visible("Dot is bowling")
  expect becomes_true(20s, () => tab.is_enabled("Bowl"))
  expect marks(tab, "rival")[0] != ""
}

test "a game that's reloaded in its fifth frame has the same marks, pins and oil" {
  set_time_limit(120s)
  tab = open_alley()
  while marks(tab, "rival")[3] == "" { bowl(tab) }
  set_shot(tab, 20, 220, 17, -400)
  bowl(tab)
  shown = (marks(tab, "you"), marks(tab, "rival"), tab.texts(css(".standing text")))
  expect shown.0[4] != "" and shown.2.size < 10

  // The coach's figures come from the oil that the last ball met.
  coach = tab.texts(css(".coach > *"))
  expect coach[1].starts_with("Drifted")
  tab.reload()
  expect (marks(tab, "you"), marks(tab, "rival"), tab.texts(css(".standing text"))) == shown
  expect tab.texts(css(".coach > *")) == coach
}

test "the page bowls just the balls that the rules do, on the same oil, across reloads" {
  set_time_limit(120s)
  var expected = game_after(:long, 9, [])
  tab = open_saved(expected, :dot)
  for ball in 0..6 {
    shot = Shot { board: 14 + ball, angle: 120, speed: 18, spin: -300 }
    set_line(tab, shot)
    bowl(tab)
    _ = expected.bowl(shot)
    while expected.turn() == Bowler.rival { _ = expected.bowl(Rival.dot.next_shot(expected)) }
    expect stored_game(tab) == SavedGame.of(expected, :dot)
    if ball % 3 == 1 { tab.reload() }
  }
}

test "a game that was saved on an earlier visit comes back, with both cards as they were" {
  tab = open_stored(finished_save)
  expect marks(tab, "you").join(" ") == "X X 8/ 72 8/ 9/ 5/ 53 72 63"
  expect running_totals(tab, "you") == [28, 48, 65, 74, 93, 108, 123, 131, 140, 149]
  expect marks(tab, "rival").join(" ") == "X X X 9/ 9/ X X X 9/ 8/9"
  expect running_totals(tab, "rival") == [30, 59, 79, 98, 118, 148, 177, 197, 215, 234]
  expect tab.texts(css(".total")) == ["149", "234"] and tab.is_visible("Vera wins, 234 to 149")
  expect tab.has_text(css(".review header"), "33 balls carried off 10% of the oil")
}

test "the game goes on when nothing can be saved" {
  tab = open_alley()
  tab.set_storage_full(true)
  bowl(tab)
  expect marks(tab, "you")[0] == "X"
}

test "a game that outgrows the storage doesn't fall back to its last save" {
  tab = open_saved(one_pin_a_frame(4), :dot)
  tab.set_storage_full(true)
  bowl_gutter_ball(tab)
  tab.click("Mute")
  for _ in 0..2 { bowl_gutter_ball(tab) }
  expect marks(tab, "you")[..3] == ["1–", "––", "–"]
}

test "the best score only goes up, and outlasts the game" {
  (before, after) = each((4, "Your best: 10"), (150, "Your best: 150"))
  tab = open_saved(one_pin_a_frame(40), :dot, best_score: before)
  expect tab.is_visible("A tie, at 10 each") and tab.is_visible(after)
  tab.click("Play again")
  expect not tab.is_visible("This ends the game that you're playing.")
  tab.click("Oil the lane")
  expect tab.is_enabled("Bowl") and tab.is_visible(after)
}

test "muting is remembered" {
  tab = open_alley()
  tab.click("Mute")
  tab.reload()
  tab.click("Unmute")
  expect tab.is_visible("Mute")
}
