// How the page is laid out in windows of every size.
import random
import test_tabs { BoundingBox, BrowserTab, css, role, wait }
import ./helpers {
  are_tracks_on, lost_game_notice, open_alley, open_kept, open_kept_on_touch_screen, open_saved,
  open_stored, readings, set_shot,
}
import ./pixels { LaneView, has_ink_near, lane_view, numbered_boards, numbers_under_foul_line }
import ./rules/ball { radius }
import ./rules/fixtures { game_after }
import ./rules/lane
import ./rules/pin
import ./rules/shot
import ./rules/vector { Vector }

with test_tabs

test "the game and its review fit a small phone" {
  shots = List.filled(each(0, 42), shot.straight_ball)
  tab = open_saved(game_after(:house, 1, shots), :vera)
  tab.resize(340, 700)
  expect not tab.overflows_horizontally(css("html"))
  expect not tab.overflows_horizontally(css(".scoreboard td"))
}

test "the whole lane and the Bowl button are in view on a screen of any shape" {
  (width, height) = each((1366, 640), (844, 390), (820, 1180), (375, 667))
  tab = open_alley()
  tab.resize(width, height)
  for box in [tab.bounding_box(css("#lane")), tab.bounding_box("Bowl")] {
    expect box.y + box.height <= F64(height)
  }

  expect tab.bounding_box(css("#lane")).height > 250.0
}

test "a phone has the lane, the three buttons and the traffic in view, and they work by touch" {
  set_time_limit(120s)
  (width, height) = each((390, 800), (375, 667), (340, 700), (320, 568), (844, 390), (667, 375))
  tab = open_kept_on_touch_screen(18, width, height)
  expect not tab.overflows_horizontally(css("html"))
  expect not tab.overflows_horizontally(css(".controls"))
  buttons = ["Tracks", "Fresh line", "Bowl"].map(button => tab.bounding_box(button))
  expect buttons.all(box => box.width >= 44.0 and box.height >= 44.0)
  for box in buttons + [tab.bounding_box(css("#lane")), tab.bounding_box(css(".traffic p"))] {
    expect box.y >= 0.0 and box.y + box.height <= F64(height) and box.x + box.width <= F64(width)
  }

  tab.tap("Tracks")
  tab.tap("Fresh line")
  expect are_tracks_on(tab) and readings(tab)[..2] == ["10", "1.84° right"]
  expect tab.texts(role(:status)).has("Traffic: 0.0")

  // The words that no board will do are in view too, and move nothing.
  set_shot(tab, 10, 184, 12, -500)
  tab.tap("Fresh line")
  words = tab.bounding_box(css(".no-line p"))
  expect words.y >= 0.0 and words.y + words.height <= F64(height)
  expect tab.bounding_box("Bowl") == buttons[2]
}

test "the notice of a lost game is an alert that's in view, and covers or moves no control" {
  (width, height) = each((1366, 640), (844, 390), (820, 1180), (375, 667), (340, 700))
  tab = open_stored("not json")
  tab.resize(width, height)
  expect tab.texts(role(:alert)).has(lost_game_notice)
  notice = tab.bounding_box(css(".alert"))
  (header, lane) = (tab.bounding_box(css("header")), tab.bounding_box(css("#lane")))
  expect header.y + header.height <= notice.y and notice.y + notice.height <= lane.y
  expect notice.x == lane.x and notice.width == lane.width
  expect lane.y + lane.height <= F64(height) and lane.height > 200.0
  expect not tab.overflows_horizontally(css("html"))

  button = tab.bounding_box("Bowl")
  expect button.y + button.height <= F64(height)
  tab.click("Bowl")
  expect tab.count(css(".alert")) == 0 and tab.bounding_box("Bowl") == button
}

test "the boards' numbers show under the foul line on a short phone" {
  set_time_limit(120s)
  (width, height) = each((375, 667), (320, 568))
  tab = open_kept(11)
  tab.resize(width, height)
  wait(300ms)
  expect numbers_under_foul_line(tab) == numbered_boards
}

// The pins, the ball on any board, and any place that the dots can be, out to the gutters' middles.
fn aimed_by(stage: LaneView) -> List<BoundingBox> {
  var boxes = pin.all.map(number => stage.box_around(pin.spot(number), 7.5, 7.5))
  for x in -25..=25 {
    boxes.push(stage.box_around(Vector { x: F64(x) }, radius, radius))
    for y in 0..=720 by 10 {
      boxes.push(stage.box_around(Vector { x: F64(x), y: F64(y) }, 0.0, 1.5))
    }
  }

  boxes
}

test "the coach's button is in view, covers nothing that the player aims by, and works by touch" {
  set_time_limit(120s)
  (width, height) =
    each((375, 667), (320, 568), (390, 800), (568, 320), (844, 390), (820, 1180), (1280, 800))

  tab = open_kept_on_touch_screen(11, width, height)
  target = role(:button, "Coach: aim 4 boards right")
  (button, stage) = (tab.bounding_box(target), tab.bounding_box(css("#lane")))
  expect button.width >= 44.0 and button.height >= 44.0 and not tab.overflows_horizontally(target)
  expect stage.x <= button.x and button.x + button.width <= min(stage.x + stage.width, F64(width))
  expect 0.0 <= stage.y <= button.y and button.y + button.height <= F64(height)
  for box in aimed_by(lane_view(tab)) + tab.bounding_boxes(css(".stage figure, .traffic p")) {
    expect not button.overlaps(box)
  }

  tab.tap(target)
  expect readings(tab) == ["17", "2.72° right", "17 mph", "325 rpm left"]
  expect tab.is_visible(target) and tab.is_enabled("Bowl")
}

fn is_inside(box: BoundingBox, outer: BoundingBox) -> Bool {
  (outer.x <= box.x and box.x + box.width <= outer.x + outer.width)
    and (outer.y <= box.y and box.y + box.height <= outer.y + outer.height)
}

// The lane is wide enough, and what lies on it is whole, and clear of the rest and of the pins.
fn expect_room_on_lane(tab: BrowserTab) {
  stage = lane_view(tab)
  expect stage.box.width >= 220.0
  expect not tab.overflows_horizontally(css("html, aside, .stage figure, .traffic p, .offer"))
  pins = pin.all.map(number => {
    head = stage.box_around(pin.spot(number), 12.5, 2.5)
    BoundingBox { ..head, height: 3.0 * head.height }
  })

  overlays = tab.bounding_boxes(css(".stage figure, .traffic p, .offer"))
  for at, box in overlays {
    expect is_inside(box, stage.box)
      and not (pins + overlays[..at]).any(other => box.overlaps(other))
  }

  map = tab.bounding_box(css(".stage figure"))
  expect tab.bounding_boxes(css(".stage figure > *")).all(part => is_inside(part, map))
}

// Each number is painted under the foul line, with nothing over it and a gap before the next.
fn expect_clear_numbers(tab: BrowserTab) {
  stage = lane_view(tab)
  line = stage.camera.see(Vector {})
  pitch = 5.0 * lane.board_width * line.scale
  room = stage.box.height - line.y
  middle = line.y + min(room - 5.0, 14.0)
  for board in numbered_boards {
    x = stage.foot_of(board).x
    expect has_ink_near(tab, x, middle)
    for rise in -3..=3 {
      expect tab.color_at(css("#lane"), x + pitch / 2.0, middle + F64(rise)).g < 110
    }
  }

  half_row = 3.0 * pitch + min(pitch / 2.0, 9.0)
  row = BoundingBox {
    x: stage.box.x + line.x - half_row,
    y: stage.box.y + line.y,
    width: 2.0 * half_row,
    height: room,
  }

  expect not tab.bounding_boxes(css(".stage figure, .traffic p, .offer"))
    .any(box => box.overlaps(row))
}

test "a small window has the whole lane in view, and the controls can be reached" {
  set_time_limit(120s)
  (width, height) = each((412, 400), (360, 340), (427, 267), (320, 200))
  tab = open_kept_on_touch_screen(11, width, height)
  wait(300ms)
  expect tab.is_visible("Coach: aim 4 boards right")
  expect_room_on_lane(tab)
  expect_clear_numbers(tab)
  window = BoundingBox { x: 0.0, y: 0.0, width: F64(width), height: F64(height) }
  expect is_inside(tab.bounding_box(css("#lane")), window)

  // A finger on the lane aims, so there has to be somewhere else to scroll by.
  expect tab.bounding_box(css("#lane")).height <= F64(height) - 44.0
  for slider in ["Board", "Angle", "Speed", "Spin"] { tab.tap(slider) }
  expect readings(tab) == ["20", "Straight", "17 mph", "None"]
  tab.tap("Bowl")
  expect is_inside(tab.bounding_box("Skip"), tab.bounding_box(css("#lane")))
}

test "a window that has room for the lane keeps its layout" {
  (width, height, expected) = each(
    (667, 375, "8 364 651 86, 8 45 320 311, 339 45 320 201"),
    (375, 667, "8 40 359 86, 8 134 359 272, 8 414 359 201"),
    (1280, 800, "16 53 1248 108, 16 172 917 612, 944 172 320 340"),
    (568, 320, "8 309 552 86, 8 45 221 256, 240 45 320 201"),
    (360, 361, "8 40 344 86, 8 134 344 192, 8 334 344 201"),
  )

  tab = open_kept(11)
  tab.resize(width, height)
  places = tab.bounding_boxes(css(".scoreboard, #lane, .controls")).map(box => {
    [box.x, box.y, box.width, box.height].map(it => it.to_fixed(0)).join(" ")
  })

  expect places.join(", ") == expected
}

// The smallest windows, those on each side of a change of layout, and some that are drawn.
fn windows() -> List<(Int, Int)> {
  var sizes = List<(Int, Int)>(), rng = random.new(1)
  for width in [320, 432, 501, 567, 568, 760, 761, 1000, 1001] {
    for height in [200, 215, 260, 320, 500, 501] { sizes.push((width, height)) }
  }

  for (wider, taller) in [(450, 100), (450, 500), (1600, 1200)] {
    for _ in 0..10 {
      sizes.push((320 + rng.below(wider), 200 + rng.below(taller)))
    }
  }

  sizes
}

test "every window of at least 320 by 200 has room for the lane and all that's on it" {
  set_time_limit(180s)

  // These have the coach's button, traffic of two digits, and the notice that takes the lane's
  // room.
  tab = match each("button", "traffic", "notice") {
    "button" => open_kept(11)
    "traffic" => open_kept(18)
    else => open_stored("not json")
  }

  for (width, height) in windows() {
    tab.resize(width, height)
    wait(300ms)
    expect_room_on_lane(tab)
    expect_clear_numbers(tab)
  }
}
