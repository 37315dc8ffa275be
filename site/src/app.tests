import test_tabs { BrowserTab, becomes_true, css, role, wait }
import ./helpers {
  are_tracks_on, lost_game_notice, open_alley, open_kept_on_touch_screen, open_saved, open_stored,
  readings, set_shot,
}
import ./rules/fixtures { game_after }
import ./rules/shot

with test_tabs

test "the opening line strikes, and then the rival takes a turn" {
  tab = open_alley()
  expect readings(tab) == ["20", "2.20° right", "17 mph", "325 rpm left"]
  tab.click("Bowl")
  expect tab.is_disabled("Bowl") and tab.is_disabled("Board")
  expect becomes_true(6s, () => tab.texts(css(".callout p")) == ["You Strike"])
  expect becomes_true(3s, () => tab.is_visible("Rex is bowling"))
  expect becomes_true(15s, () => tab.is_enabled("Bowl"))
  expect tab.is_visible("Your strike line")
}

test "a ball waits while the tab is hidden" {
  tab = open_alley()
  tab.click("Bowl")
  wait(1s)
  tab.hide()
  wait(1m)
  tab.show()
  wait(500ms)
  expect tab.is_visible("Your ball") and tab.count(css(".callout p")) == 0
}

// The page is drawn again between the two presses, as it is for a person.
fn click_twice(tab: BrowserTab, target: Str) {
  tab.hover(target)
  for _ in 0..2 {
    tab.pointer_down()
    tab.pointer_up()
    wait(300ms)
  }
}

test "a double click on Skip leaves the line alone" {
  tab = open_alley()
  tab.click("Bowl")
  click_twice(tab, "Skip")
  expect tab.is_enabled("Bowl")
  expect readings(tab) == ["20", "2.20° right", "17 mph", "325 rpm left"]
}

test "a double click on a button that goes away does just what one click does" {
  set_time_limit(120s)
  (width, height) = each((1280, 800), (390, 800), (375, 667), (844, 390))
  (opener, button) = each(
    ("Bowl", "Skip"),
    ("How to play", "Got it"),
    ("New game", "Cancel"),
    ("New game", "Oil the lane"),
  )

  screens = ["once", "twice"].map(browser => {
    tab = open_saved(game_after(:house, 1, []), :rex, browser: browser)
    tab.resize(width, height)
    tab.click(opener)
    if browser == "once" { tab.click(button) } else { click_twice(tab, button) }
    wait(1s)
    tab.screen()
  })

  expect screens[0] == screens[1]
}

test "a click outside a dialog closes it, and the lane can be clicked there a moment later" {
  tab = open_alley()
  tab.point_at(css("#lane"), 100.0, 250.0)
  tab.press_in(each("How to play", "New game"), "enter")
  expect tab.count(role(:dialog)) == 1
  for pause in [300ms, 300ms, 0ms] {
    expect tab.value("Angle") == "220"
    tab.pointer_down()
    tab.pointer_up()
    wait(pause)
    expect tab.count(role(:dialog)) == 0
  }

  expect tab.value("Angle") != "220"
}

test "muting is remembered" {
  tab = open_alley()
  tab.click("Mute")
  tab.reload()
  tab.click("Unmute")
  expect tab.is_visible("Mute")
}

test "the game and its review fit a small phone" {
  shots = List.filled(each(0, 42), shot.straight_ball)
  tab = open_saved(game_after(:house, 1, shots), :vera)
  tab.resize(340, 700)
  expect not tab.overflows_horizontally(css("html"))
  expect not tab.overflows_horizontally(css(".scoreboard td"))
}

test "the whole lane and the Bowl button are in view on a screen of any shape" {
  (width, height) = each((1366, 640), (844, 390), (820, 1180), (375, 667))
  tab = open_alley()
  tab.resize(width, height)
  for box in [tab.bounding_box(css("#lane")), tab.bounding_box("Bowl")] {
    expect box.y + box.height <= F64(height)
  }

  expect tab.bounding_box(css("#lane")).height > 250.0
}

test "a phone has the lane, the three buttons and the traffic in view, and they work by touch" {
  set_time_limit(120s)
  (width, height) = each((390, 800), (375, 667), (340, 700), (320, 568), (844, 390), (667, 375))
  tab = open_kept_on_touch_screen(18, width, height)
  expect not tab.overflows_horizontally(css("html"))
  expect not tab.overflows_horizontally(css(".controls"))
  buttons = ["Tracks", "Fresh line", "Bowl"].map(button => tab.bounding_box(button))
  expect buttons.all(box => box.width >= 44.0 and box.height >= 44.0)
  for box in buttons + [tab.bounding_box(css("#lane")), tab.bounding_box(css(".traffic p"))] {
    expect box.y >= 0.0 and box.y + box.height <= F64(height) and box.x + box.width <= F64(width)
  }

  tab.tap("Tracks")
  tab.tap("Fresh line")
  expect are_tracks_on(tab) and readings(tab)[..2] == ["10", "1.84° right"]
  expect tab.texts(role(:status)).has("Traffic: 0.0")

  // The words that no board will do are in view too, and move nothing.
  set_shot(tab, 10, 184, 12, -500)
  tab.tap("Fresh line")
  words = tab.bounding_box(css(".no-line p"))
  expect words.y >= 0.0 and words.y + words.height <= F64(height)
  expect tab.bounding_box("Bowl") == buttons[2]
}

test "How to play explains the coach's button, Tracks, traffic and Fresh line, and lists their keys" {
  tab = open_alley()
  tab.click("How to play")
  expect tab.texts(css(".help b"))[2..] == ["Coach", "Tracks", "Traffic", "Fresh line"]
  for label in ["Coach's aim", "Show or hide tracks", "Fresh line"] {
    expect tab.has_text(css(".help dl"), label)
  }
}

test "the notice of a lost game is an alert that's in view, and covers or moves no control" {
  (width, height) = each((1366, 640), (844, 390), (820, 1180), (375, 667), (340, 700))
  tab = open_stored("not json")
  tab.resize(width, height)
  expect tab.texts(role(:alert)).has(lost_game_notice)
  notice = tab.bounding_box(css(".alert"))
  (header, lane) = (tab.bounding_box(css("header")), tab.bounding_box(css("#lane")))
  expect header.y + header.height <= notice.y and notice.y + notice.height <= lane.y
  expect notice.x == lane.x and notice.width == lane.width
  expect lane.y + lane.height <= F64(height) and lane.height > 200.0
  expect not tab.overflows_horizontally(css("html"))

  button = tab.bounding_box("Bowl")
  expect button.y + button.height <= F64(height)
  tab.click("Bowl")
  expect tab.count(css(".alert")) == 0 and tab.bounding_box("Bowl") == button
}

test "pressing things at random breaks nothing" {
  set_time_limit(120s)
  shots = List.filled(each(0, 42), shot.straight_ball)
  open_saved(game_after(:long, 1, shots), :vera).run_random_steps(40)
}
