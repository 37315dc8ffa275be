import test_tabs { BrowserTab, becomes_true, css, wait }
import ./helpers { bowl, open_alley, open_saved, readings, set_shot }
import ./pixels { canvas, pixel_of }
import ./rules/fixtures { one_pin_a_frame }

with test_tabs

fn pixel(tab: BrowserTab, x: F64, y: F64) -> (F64, F64) {
  found = pixel_of(tab, Vector { x, y })
  (found.x, found.y)
}

fn point(tab: BrowserTab, x: F64, y: F64) {
  (across, down) = pixel(tab, x, y)
  tab.point_at(css(canvas), across, down)
}

fn press(tab: BrowserTab, is_finger: Bool, x: F64, y: F64) {
  if is_finger {
    tab.finger_down(css(canvas), x, y)
  } else {
    tab.point_at(css(canvas), x, y)
    tab.pointer_down()
  }
}

test "dragging the ball changes its board and nothing else" {
  tab = open_alley()
  point(tab, 0.0, 0.0)
  tab.pointer_down()
  point(tab, 10.6, 0.0)
  expect readings(tab) == ["10", "2.20° right", "17 mph", "325 rpm left"]
  point(tab, 30.0, 0.0)
  tab.pointer_up()
  point(tab, 0.0, 0.0)
  expect tab.value("Board") == "1"
}

test "pointing at a pin aims at it, and the ball goes there" {
  tab = open_alley()
  set_shot(tab, 20, 0, 18, 0)
  point(tab, -18.0, 751.0)
  tab.pointer_down()
  tab.pointer_up()

  // Eighteen inches across in 751 is 1.37 degrees, give or take a pixel.
  expect tab.value("Angle") is "-136" | "-138"
  bowl(tab)
  expect tab.has_text(css(".controls h2"), "Pick up the 1-2-3")
  expect not tab.has_text(css(".controls h2"), "7")
}

test "a touch that's interrupted puts the line back" {
  tab = open_alley()
  (x, y) = pixel(tab, -10.0, 400.0)
  tab.finger_down(css(canvas), x, y)
  expect tab.value("Angle") != "220"
  tab.cancel_touch()
  expect tab.value("Angle") == "220"
}

test "a second finger doesn't disturb a drag" {
  tab = open_alley()
  (x, y) = pixel(tab, 10.6, 0.0)
  tab.finger_down(css(canvas), x, y)
  tab.finger_down(css(canvas), x - 100.0, y - 200.0, finger: 2)
  tab.finger_up(finger: 2)
  expect tab.value("Board") == "10" and tab.value("Angle") == "220"
  tab.finger_move(css(canvas), pixel(tab, -10.6, 0.0).0, y)
  expect tab.value("Board") == "30"
}

// The player has one ball left.
fn open_last_ball() -> BrowserTab { open_saved(one_pin_a_frame(37), :dot) }

test "a finger that's on the lane as a game ends doesn't stop the next game's drags" {
  tab = open_last_ball()
  (x, y) = pixel(tab, -10.0, 400.0)
  tab.finger_down(css(canvas), x, y)
  for key in ["space", "escape"] { tab.press(key) }
  expect becomes_true(2s, () => tab.is_visible("Play again"))
  tab.finger_up()
  tab.click("Play again")
  tab.click("Oil the lane")
  wait(1s)
  tab.finger_down(css(canvas), x, y)
  expect tab.value("Angle") != "220"
}

test "whatever cuts a drag short, the pointer then moves the line only while it's pressed" {
  set_time_limit(120s)
  is_finger = each(false, true)
  cut = each("the game's end", "How to play", "New game", "a hidden tab")
  tab = open_last_ball()
  (x, y) = pixel(tab, -10.0, 400.0)
  press(tab, is_finger, x, y)
  match cut {
    "the game's end" => for key in ["space", "escape"] { tab.press(key) }
    "a hidden tab" => tab.hide()
    else => tab.press_in(cut, "enter")
  }

  wait(2s)
  tab.show()
  if is_finger { tab.finger_up() } else { tab.pointer_up() }
  if tab.is_visible("Got it") { tab.click("Got it") }
  if tab.is_visible("Play again") { tab.click("Play again") }
  if tab.is_visible("Oil the lane") { tab.click("Oil the lane") }
  wait(1s)

  line = readings(tab)
  tab.point_at(css(canvas), x + 50.0, y)
  expect readings(tab) == line
  press(tab, is_finger, x + 50.0, y)
  expect readings(tab) != line
}
