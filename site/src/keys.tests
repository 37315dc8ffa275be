import test_tabs { BrowserTab, becomes_true, css, role, wait }
import ./helpers { are_tracks_on, marks, open_alley, open_kept, readings, stored_game }
import ./rules/shot { Shot }

with test_tabs

test "each key moves its own part of the shot, the way that the help says" {
  tab = open_alley()
  for key in ["left", "a", "w", "q"] { tab.press(key) }
  expect readings(tab) == ["21", "2.18° right", "18 mph", "350 rpm left"]
  for key in ["right", "d", "s", "e", "right", "d", "s", "e"] { tab.press(key) }
  expect readings(tab) == ["19", "2.22° right", "16 mph", "300 rpm left"]
}

test "a slider keeps its arrow keys, and the board's runs the same way as the lane" {
  tab = open_alley()
  tab.press_in("Speed", "right")
  expect readings(tab)[..3] == ["20", "2.20° right", "18 mph"]
  tab.press_in("Board", "left")
  expect tab.value("Board") == "21"
}

test "Space bowls just one ball, however it's pressed, and keys do nothing while that rolls" {
  tab = open_alley()
  tab.key_down("space")
  tab.key_repeat("space")
  tab.press("left")
  tab.press("escape")
  expect becomes_true(2s, () => tab.is_enabled("Bowl"))
  tab.key_repeat("space")
  tab.key_up("space")
  wait(1s)
  expect marks(tab, "you")[..2] == ["X", ""]
  expect tab.is_enabled("Bowl") and tab.value("Board") == "20"
}

test "the help takes the keys while it's open, and Space bowls once it has closed" {
  tab = open_alley()
  tab.press_in("How to play", "space")
  expect tab.is_visible("Aim left")
  tab.press("left")
  tab.click("Got it")
  expect tab.value("Board") == "20" and tab.is_enabled("Bowl")
  tab.press("space")
  expect tab.is_disabled("Bowl")
}

test "T turns Tracks over once however long it's held, even while a ball rolls" {
  tab = open_alley()
  tab.key_down("t")
  tab.key_repeat("t")
  tab.key_up("t")
  expect are_tracks_on(tab)
  tab.press("space")
  tab.press("t")
  expect not are_tracks_on(tab) and tab.is_disabled("Bowl")
}

// The shots that have been bowled since the kept game's first 11.
fn new_shots(tab: BrowserTab) -> List<Shot> {
  saved = stored_game(tab) else panic("no game is saved")
  saved.shots[11..]
}

// Presses Tab until a button has the focus.
fn tab_to(tab: BrowserTab, button: Str) {
  for _ in 0..20 {
    tab.press("tab")
    if tab.is_focused(button) { return }
  }

  panic("Tab doesn't reach {button}")
}

test "Space bowls the line as it was fine-tuned after a click on a button" {
  (button, nudges, board, angle) = each(
    ("Coach: aim 4 boards right", 2, 17, 276),
    ("Fresh line", 1, 11, 192),
    ("Tracks", 0, 17, 236),
  )

  tab = open_kept(11)
  tab.click(button)
  for _ in 0..nudges { tab.press("d") }
  tab.press("space")
  expect new_shots(tab) == [Shot { board, angle, speed: 17, spin: -325 }]
  expect are_tracks_on(tab) == (button == "Tracks")
}

test "Space doesn't reopen the help that was closed while a ball rolled, and bowls the next" {
  set_time_limit(120s)
  tab = open_kept(11)
  for button in ["Bowl", "How to play", "Got it"] { tab.click(button) }
  tab.press("space")
  expect tab.count(role(:dialog)) == 0
  expect becomes_true(20s, () => tab.is_enabled("Bowl"))
  tab.press("space")
  expect tab.count(role(:dialog)) == 0 and new_shots(tab).size == 2
}

test "a button that's reached by Tab takes Space and Enter" {
  tab = open_kept(11)
  tab_to(tab, "Tracks")
  tab.press(each("space", "enter"))
  expect are_tracks_on(tab) and new_shots(tab) == []
}
