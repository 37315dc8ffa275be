import test_tabs { BrowserTab, css, role, wait }
import ./helpers { open_alley, open_saved, readings }
import ./rules/fixtures { game_after }
import ./rules/shot

with test_tabs

// The page is drawn again between the two presses, as it is for a person.
fn click_twice(tab: BrowserTab, target: Str) {
  tab.hover(target)
  for _ in 0..2 {
    tab.pointer_down()
    tab.pointer_up()
    wait(300ms)
  }
}

test "a double click on Skip leaves the line alone" {
  tab = open_alley()
  tab.click("Bowl")
  click_twice(tab, "Skip")
  expect tab.is_enabled("Bowl")
  expect readings(tab) == ["20", "2.20° right", "17 mph", "325 rpm left"]
}

test "a double click on a button that goes away does just what one click does" {
  set_time_limit(120s)
  (width, height) = each((1280, 800), (390, 800), (375, 667), (844, 390))
  (opener, button) = each(
    ("Bowl", "Skip"),
    ("How to play", "Got it"),
    ("New game", "Cancel"),
    ("New game", "Oil the lane"),
  )

  screens = ["once", "twice"].map(browser => {
    tab = open_saved(game_after(:house, 1, []), :rex, browser: browser)
    tab.resize(width, height)
    tab.click(opener)
    if browser == "once" { tab.click(button) } else { click_twice(tab, button) }
    wait(1s)
    tab.screen()
  })

  expect screens[0] == screens[1]
}

test "a click outside a dialog closes it, and the lane can be clicked there a moment later" {
  tab = open_alley()
  tab.point_at(css("#lane"), 100.0, 250.0)
  tab.press_in(each("How to play", "New game"), "enter")
  expect tab.count(role(:dialog)) == 1
  for pause in [300ms, 300ms, 0ms] {
    expect tab.value("Angle") == "220"
    tab.pointer_down()
    tab.pointer_up()
    wait(pause)
    expect tab.count(role(:dialog)) == 0
  }

  expect tab.value("Angle") != "220"
}

test "How to play explains the coach's button, Tracks, traffic and Fresh line, and lists their keys" {
  tab = open_alley()
  tab.click("How to play")
  expect tab.texts(css(".help b"))[2..] == ["Coach", "Tracks", "Traffic", "Fresh line"]
  for label in ["Coach's aim", "Show or hide tracks", "Fresh line"] {
    expect tab.has_text(css(".help dl"), label)
  }
}

test "pressing things at random breaks nothing" {
  set_time_limit(120s)
  shots = List.filled(each(0, 42), shot.straight_ball)
  open_saved(game_after(:long, 1, shots), :vera).run_random_steps(40)
}
