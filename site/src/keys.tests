import test_tabs { BrowserTab, becomes_true, css, role, wait }
import ./helpers { are_tracks_on, marks, open_alley, open_kept, readings, storage_key, stored_game }
import ./rules/shot { Shot }

with test_tabs

test "each key moves its own part of the shot, the way that the help says" {
  tab = open_alley()
  for key in ["left", "a", "w", "q"] { tab.press(key) }
  expect readings(tab) == ["21", "2.18° right", "18 mph", "350 rpm left"]
  for key in ["right", "d", "s", "e", "right", "d", "s", "e"] { tab.press(key) }
  expect readings(tab) == ["19", "2.22° right", "16 mph", "300 rpm left"]
}

test "a slider keeps its arrow keys, and the board's runs the same way as the lane" {
  tab = open_alley()
  tab.press_in("Speed", "right")
  expect readings(tab)[..3] == ["20", "2.20° right", "18 mph"]
  tab.press_in("Board", "left")
  expect tab.value("Board") == "21"
}

test "Space bowls just one ball, however it's pressed, and keys do nothing while that rolls" {
  tab = open_alley()
  tab.key_down("space")
  tab.key_repeat("space")
  tab.press("left")
  tab.press("escape")
  expect becomes_true(2s, () => tab.is_enabled("Bowl"))
  tab.key_repeat("space")
  tab.key_up("space")
  wait(1s)
  expect marks(tab, "you")[..2] == ["X", ""]
  expect tab.is_enabled("Bowl") and tab.value("Board") == "20"
}

test "the help takes the keys while it's open, and Space bowls once it has closed" {
  tab = open_alley()
  tab.press_in("How to play", "space")
  expect tab.is_visible("Aim left")
  tab.press("left")
  tab.click("Got it")
  expect tab.value("Board") == "20" and tab.is_enabled("Bowl")
  tab.press("space")
  expect tab.is_disabled("Bowl")
}

test "T turns Tracks over once however long it's held, even while a ball rolls" {
  tab = open_alley()
  tab.key_down("t")
  tab.key_repeat("t")
  tab.key_up("t")
  expect are_tracks_on(tab)
  tab.press("space")
  tab.press("t")
  expect not are_tracks_on(tab) and tab.is_disabled("Bowl")
}

test "the game's keys change nothing in the review, on the page or in the save" {
  tab = open_kept(33)
  (shown, stored) = (tab.screen(), tab.stored(:local, storage_key))
  for key in ["t", "f", "c", "d", "space"] {
    tab.press(key)
    wait(1s)
    expect tab.screen() == shown and tab.stored(:local, storage_key) == stored
  }
}

// The shots that have been bowled since the kept game's first 11.
fn new_shots(tab: BrowserTab) -> List<Shot> {
  saved = stored_game(tab) else panic("no game is saved")
  saved.shots[11..]
}

// Presses Tab until a button has the focus.
fn tab_to(tab: BrowserTab, button: Str) {
  for _ in 0..20 {
    tab.press("tab")
    if tab.is_focused(button) { return }
  }

  panic("Tab doesn't reach {button}")
}

test "Space bowls the line as it was fine-tuned after a click on a button" {
  (button, nudges, board, angle) = each(
    ("Coach: aim 4 boards right", 2, 17, 276),
    ("Fresh line", 1, 11, 192),
    ("Tracks", 0, 17, 236),
  )

  tab = open_kept(11)
  tab.click(button)
  for _ in 0..nudges { tab.press("d") }
  tab.press("space")
  expect new_shots(tab) == [Shot { board, angle, speed: 17, spin: -325 }]
  expect are_tracks_on(tab) == (button == "Tracks")
}

test "Space doesn't reopen the help that was closed while a ball rolled, and bowls the next" {
  set_time_limit(120s)
  tab = open_kept(11)
  for button in ["Bowl", "How to play", "Got it"] { tab.click(button) }
  tab.press("space")
  expect tab.count(role(:dialog)) == 0
  expect becomes_true(20s, () => tab.is_enabled("Bowl"))
  tab.press("space")
  expect tab.count(role(:dialog)) == 0 and new_shots(tab).size == 2
}

test "a button that's reached by Tab takes Space and Enter" {
  tab = open_kept(11)
  tab_to(tab, "Tracks")
  tab.press(each("space", "enter"))
  expect are_tracks_on(tab) and new_shots(tab) == []
}

// What a button could change, apart from the line.
fn settings_and_dialogs(tab: BrowserTab) -> (Bool, Bool, Int) {
  (are_tracks_on(tab), tab.is_visible("Mute"), tab.count(role(:dialog)))
}

fn expect_space_only_bowls(tab: BrowserTab) {
  tab.press("d")
  (before, shots, line) = (settings_and_dialogs(tab), new_shots(tab), readings(tab))
  can_bowl = tab.is_enabled("Bowl")
  tab.press("shift+space")
  expect settings_and_dialogs(tab) == before and readings(tab) == line
  tab.press("space")
  expect settings_and_dialogs(tab) == before and readings(tab) == line
  expect new_shots(tab).size == shots.size + if can_bowl { 1 } else { 0 }
}

test "whichever button was clicked or tapped, Space bowls if the player can, and does nothing else" {
  set_time_limit(120s)
  (is_finger, is_rolling) = (each(false, true), each(false, true))
  tab = open_kept(11)
  saved = tab.stored(:local, storage_key)

  // The buttons are found on the page, so that a new one is tried too.
  for at in 0..tab.count(css("button")) {
    tab.store(:local, storage_key, saved, is_heard: false)
    tab.reload()
    if is_rolling { tab.press("space") }
    (button, page) = (tab.bounding_boxes(css("button"))[at], tab.bounding_box(css("main")))
    (x, y) = (button.x - page.x + 10.0, button.y - page.y + 10.0)
    if is_finger {
      tab.finger_down(css("main"), x, y)
      tab.finger_up()
    } else {
      tab.point_at(css("main"), x, y)
      tab.pointer_down()
      tab.pointer_up()
    }

    if tab.count(role(:dialog)) > 0 { tab.press("escape") }
    expect_space_only_bowls(tab)
  }
}

test "however a dialog was opened and closed, Space doesn't open it again" {
  set_time_limit(120s)
  (opener, closer) = each(("How to play", "Got it"), ("New game", "Cancel"))
  way = each("click", "space", "escape", "outside")
  tab = open_kept(11)
  tab.point_at(css("#lane"), 20.0, 250.0)

  // The player can bowl the first time, and so a ball is rolling the second.
  for _ in 0..2 {
    tab_to(tab, opener)
    tab.press("space")
    expect tab.count(role(:dialog)) == 1
    match way {
      "click" => tab.click(closer)
      "space" => tab.press_in(closer, "space")
      "escape" => tab.press("escape")
      else => {
        tab.pointer_down()
        tab.pointer_up()
      }
    }

    expect tab.count(role(:dialog)) == 0
    expect_space_only_bowls(tab)
  }
}

test "a button takes Space just when Tab has reached it since it was last clicked" {
  set_time_limit(120s)
  tab = open_kept(11)
  tab_to(tab, "Fresh line")
  tab.click("Fresh line")
  expect_space_only_bowls(tab)
  tab.press("escape")
  expect becomes_true(2s, () => tab.is_enabled("Fresh line"))

  shots = new_shots(tab)
  tab.type("Board", "39")
  tab_to(tab, "Fresh line")
  tab.press("space")
  expect tab.value("Board") != "39" and new_shots(tab) == shots
}
