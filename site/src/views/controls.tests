import random
import test_tabs { BrowserTab, becomes_true, css, role }
import /site/src/helpers {
  bowl, marks, open_alley, open_kept, open_kept_on_touch_screen, readings, set_shot, shown_traffic,
  storage_key,
}

with test_tabs

const no_board = "No board reaches the pocket with this speed and spin."

fn press_with_no_board(tab: BrowserTab) {
  tab.type("Speed", "12")
  tab.type("Spin", "-500")
  expect not tab.is_visible(no_board)
  tab.press("f")
  expect tab.texts(role(:status)).has(no_board)
}

test "Fresh line leaves the opening line alone, and says when no board will do" {
  tab = open_alley()
  tab.click("Fresh line")
  expect readings(tab) == ["20", "2.20° right", "17 mph", "325 rpm left"]
  press_with_no_board(tab)
  expect readings(tab) == ["20", "2.20° right", "12 mph", "500 rpm left"]
  tab.type("Speed", "17")
  expect not tab.is_visible(no_board)
  tab.type("Speed", "12")
  expect not tab.is_visible(no_board)
}

test "the words that no board will do stay until the line changes or the game moves on" {
  tab = open_alley()
  press_with_no_board(tab)

  // The speed and the spin are at their limits, so S and Q change nothing.
  for key in ["s", "q", "t", "f"] { tab.press(key) }
  expect tab.is_visible(no_board)
  match each("board", "angle", "bowl", "new game", "other tab") {
    "board" => tab.press_in("Board", "left")
    "angle" => tab.press("a")
    "bowl" => tab.click("Bowl")
    "new game" => for button in ["New game", "Oil the lane"] { tab.click(button) }
    else => {
      bowl(open_alley())
      expect becomes_true(2s, () => marks(tab, "you")[0] == "X")
    }
  }

  expect not tab.is_visible(no_board)
}

test "Fresh line does nothing at a spare, or while a ball rolls" {
  tab = open_alley()
  set_shot(tab, 5, 0, 18, 0)
  tab.click("Bowl")
  expect tab.is_disabled("Fresh line")
  tab.press("f")
  tab.click("Skip")
  expect becomes_true(2s, () => tab.is_enabled("Bowl"))
  expect tab.is_disabled("Fresh line")
  tab.press("f")
  expect readings(tab) == ["20", "Straight", "18 mph", "None"] and not tab.is_visible(no_board)
  bowl(tab)
  expect tab.is_enabled("Fresh line") and readings(tab) == ["5", "Straight", "18 mph", "None"]
}

test "Fresh line works for a second ball if all ten pins stand" {
  tab = open_alley()
  set_shot(tab, 10, 400, 18, 0)
  bowl(tab)
  expect marks(tab, "you")[0] == "–"
  tab.click("Fresh line")
  expect tab.texts(css("figcaption b")) == ["board 17.7"] and shown_traffic(tab) == "Traffic: 0.0"
}

test "Fresh line takes the nearest of the least used boards, and the lower of two as near" {
  (board, speed, spin, expected) = each(
    (17, 17, -325, "11, 1.90° right, 17 mph, 325 rpm left"),
    (18, 17, -325, "24, 2.88° right, 17 mph, 325 rpm left"),
    (14, 19, -350, "8, 1.32° right, 19 mph, 350 rpm left"),
  )

  tab = open_kept(2)
  expect readings(tab) == ["17", "2.36° right", "17 mph", "325 rpm left"]
  set_shot(tab, board, 236, speed, spin)
  tab.click("Fresh line")
  expect readings(tab).join(", ") == expected and shown_traffic(tab) == "Traffic: 0.0"
}

test "Fresh line takes the nearest angle for a hook that the quickest search aims less well" {
  tab = open_alley()
  set_shot(tab, 33, 220, 22, 400)
  tab.press("f")
  expect readings(tab) == ["33", "0.98° left", "22 mph", "400 rpm right"]
  expect tab.texts(css("figcaption b")) == ["board 22.3"] and shown_traffic(tab) == "Traffic: 0.0"
}

test "Fresh line goes by traffic as it's shown, and a second press changes nothing" {
  tab = open_kept(15)
  for _ in 0..2 {
    tab.press("f")
    expect readings(tab)[..2] == ["11", "1.90° right"] and shown_traffic(tab) == "Traffic: 0.0"
  }
}

test "Fresh line changes neither the card nor the save, and its line strikes" {
  tab = open_kept(18)
  (card, stored) = (tab.texts(css(".scoreboard td")), tab.stored(:local, storage_key))
  tab.click("Fresh line")
  expect readings(tab)[..2] == ["10", "1.84° right"] and tab.is_enabled("Bowl")
  expect tab.texts(css(".scoreboard td")) == card and tab.stored(:local, storage_key) == stored
  bowl(tab)
  expect tab.texts(css(".coach > *"))[..3]
    == ["Frame 7: Strike", "Held its line", "It reached board 17.5."]
}

fn page_top(tab: BrowserTab) -> F64 { tab.bounding_box(css("header")).y }

// Puts a finger this share of the way along a slider, and slides it by some pixels.
fn swipe(tab: BrowserTab, slider: Str, share: F64, across: F64, down: F64) {
  box = tab.bounding_box(slider)
  (x, y) = (box.width * share, box.height / 2.0)
  tab.finger_down(slider, x, y)
  if across != 0.0 or down != 0.0 { tab.finger_move(slider, x + across, y + down) }
  tab.finger_up()
}

test "a swipe up from a slider scrolls the page, and leaves the line as it was" {
  set_time_limit(120s)
  tab = open_kept_on_touch_screen(11, 375, 667)
  swipe(tab, each("Board", "Angle", "Speed", "Spin"), 1.0 / 3.0, 0.0, -150.0)
  expect page_top(tab) < 0.0
  expect readings(tab) == ["17", "2.36° right", "17 mph", "325 rpm left"]
}

test "a tap or a sideways drag sets a slider, and a later scroll keeps what it set" {
  set_time_limit(120s)
  tab = open_kept_on_touch_screen(11, 375, 667)
  from = each(1.0 / 3.0, 0.8)
  swipe(tab, "Angle", from, (1.0 / 3.0 - from) * tab.bounding_box("Angle").width, 0.0)
  line = readings(tab)
  expect line[1].ends_with("left") and page_top(tab) > 0.0
  swipe(tab, "Angle", 0.9, 0.0, -150.0)
  expect page_top(tab) < 0.0 and readings(tab) == line
}

const sliders: List<Text> = ["Board", "Angle", "Speed", "Spin"]

// All that the page shows, with the places of the sliders' thumbs.
fn all_shown(tab: BrowserTab) -> (Text, List<Text>) {
  (tab.screen(), sliders.map(slider => tab.value(slider)))
}

test "whichever touch scrolls the page or the column beside the lane, it changes nothing else" {
  set_time_limit(120s)
  (width, height, balls) = each((375, 667, 11), (375, 667, 8), (667, 375, 11), (667, 375, 8))
  tab = open_kept_on_touch_screen(balls, width, height)
  if tab.is_enabled("Fresh line") { press_with_no_board(tab) }
  var rng = random.new(width + balls)
  for at, slider in sliders {
    // The finger goes up, and this many quarters as far toward the slider's middle.
    for lean in 0..=5 {
      for has_second_finger in [false, true] {
        box = tab.bounding_box(slider)
        (x, y) = (box.width * F64(1 + rng.below(99)) / 100.0, box.height / 2.0)
        before = all_shown(tab)
        tab.finger_down(slider, x, y)
        if has_second_finger { tab.finger_down(sliders[(at + 2) % 4], x, y, finger: 2) }
        tab.finger_move(slider, x + (16.0 * F64(lean)).copysign(box.width / 2.0 - x), y - 64.0)
        tab.finger_up()
        if has_second_finger { tab.finger_up(finger: 2) }

        has_scrolled = tab.bounding_box(slider).y != box.y
        if lean < 4 and not has_second_finger { expect has_scrolled }
        if has_scrolled { expect all_shown(tab) == before }
        tab.scroll_by(css(".controls h2"), 0.0, -500.0)
      }
    }
  }
}

test "a swipe that goes just as far sideways as up scrolls, and the slider still works afterward" {
  tab = open_kept_on_touch_screen(11, 375, 667)
  before = all_shown(tab)
  swipe(tab, "Board", 0.02, 64.0, -64.0)
  expect page_top(tab) < 0.0 and all_shown(tab) == before
  tab.type("Board", "30")
  expect readings(tab)[0] == "30"
}

test "an interrupted touch puts a slider back, and it still works afterward" {
  tab = open_kept_on_touch_screen(11, 375, 667)
  tab.finger_down("Speed", 5.0, 5.0)
  expect readings(tab)[2] == "12 mph"
  tab.cancel_touch()
  expect readings(tab)[2] == "17 mph"
  tab.type("Speed", "20")
  expect readings(tab)[2] == "20 mph"
}
