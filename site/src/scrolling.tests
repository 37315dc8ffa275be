import random
import test_tabs { BrowserTab, css }
import ./helpers { open_kept_on_touch_screen, press_with_no_board, readings }

with test_tabs

fn page_top(tab: BrowserTab) -> F64 { tab.bounding_box(css("header")).y }

// Puts a finger this share of the way along a slider, and slides it by some pixels.
fn swipe(tab: BrowserTab, slider: Str, share: F64, across: F64, down: F64) {
  box = tab.bounding_box(slider)
  (x, y) = (box.width * share, box.height / 2.0)
  tab.finger_down(slider, x, y)
  if across != 0.0 or down != 0.0 { tab.finger_move(slider, x + across, y + down) }
  tab.finger_up()
}

test "a swipe up from a slider scrolls the page, and leaves the line as it was" {
  set_time_limit(120s)
  tab = open_kept_on_touch_screen(11, 375, 667)
  swipe(tab, each("Board", "Angle", "Speed", "Spin"), 1.0 / 3.0, 0.0, -150.0)
  expect page_top(tab) < 0.0
  expect readings(tab) == ["17", "2.36° right", "17 mph", "325 rpm left"]
}

test "a tap or a sideways drag sets a slider, and a later scroll keeps what it set" {
  set_time_limit(120s)
  tab = open_kept_on_touch_screen(11, 375, 667)
  from = each(1.0 / 3.0, 0.8)
  swipe(tab, "Angle", from, (1.0 / 3.0 - from) * tab.bounding_box("Angle").width, 0.0)
  line = readings(tab)
  expect line[1].ends_with("left") and page_top(tab) > 0.0
  swipe(tab, "Angle", 0.9, 0.0, -150.0)
  expect page_top(tab) < 0.0 and readings(tab) == line
}

const sliders: List<Text> = ["Board", "Angle", "Speed", "Spin"]

// All that the page shows, with the places of the sliders' thumbs.
fn all_shown(tab: BrowserTab) -> (Text, List<Text>) {
  (tab.screen(), sliders.map(slider => tab.value(slider)))
}

test "whichever touch scrolls the page or the column beside the lane, it changes nothing else" {
  set_time_limit(120s)
  (width, height, balls) = each((375, 667, 11), (375, 667, 8), (667, 375, 11), (667, 375, 8))
  tab = open_kept_on_touch_screen(balls, width, height)
  if tab.is_enabled("Fresh line") { press_with_no_board(tab) }
  var rng = random.new(width + balls)
  for at, slider in sliders {
    // The finger goes up, and this many quarters as far toward the slider's middle.
    for lean in 0..=5 {
      for has_second_finger in [false, true] {
        box = tab.bounding_box(slider)
        (x, y) = (box.width * F64(1 + rng.below(99)) / 100.0, box.height / 2.0)
        before = all_shown(tab)
        tab.finger_down(slider, x, y)
        if has_second_finger { tab.finger_down(sliders[(at + 2) % 4], x, y, finger: 2) }
        tab.finger_move(slider, x + (16.0 * F64(lean)).copysign(box.width / 2.0 - x), y - 64.0)
        tab.finger_up()
        if has_second_finger { tab.finger_up(finger: 2) }

        has_scrolled = tab.bounding_box(slider).y != box.y
        if lean < 4 and not has_second_finger { expect has_scrolled }
        if has_scrolled { expect all_shown(tab) == before }
        tab.scroll_by(css(".controls h2"), 0.0, -500.0)
      }
    }
  }
}

test "a swipe that goes just as far sideways as up scrolls, and the slider still works afterward" {
  tab = open_kept_on_touch_screen(11, 375, 667)
  before = all_shown(tab)
  swipe(tab, "Board", 0.02, 64.0, -64.0)
  expect page_top(tab) < 0.0 and all_shown(tab) == before
  tab.type("Board", "30")
  expect readings(tab)[0] == "30"
}

test "an interrupted touch puts a slider back, and it still works afterward" {
  tab = open_kept_on_touch_screen(11, 375, 667)
  tab.finger_down("Speed", 5.0, 5.0)
  expect readings(tab)[2] == "12 mph"
  tab.cancel_touch()
  expect readings(tab)[2] == "17 mph"
  tab.type("Speed", "20")
  expect readings(tab)[2] == "20 mph"
}
