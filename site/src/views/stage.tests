import random
import test_tabs { BoundingBox, BrowserTab, becomes_true, css, role, wait }
import /site/src/helpers {
  are_tracks_on, bowl, kept_game, open_alley, open_kept, open_kept_on_touch_screen, open_saved,
  open_stored, readings, set_line, set_shot, shown_traffic,
}
import /site/src/pixels { LaneView, color_of, has_ink_near, lane_view, numbered_boards, pixel_of }
import /site/src/rules/aim
import /site/src/rules/ball { Run, radius }
import /site/src/rules/fixtures { game_after }
import /site/src/rules/lane
import /site/src/rules/pin
import /site/src/rules/shot { Shot }
import /site/src/rules/vector { Vector }

with test_tabs

fn shows_pin(tab: BrowserTab, number: pin.Number) -> Bool {
  color_of(tab, pin.spot(number), z: 5.0).g > 150
}

fn shows_ball(tab: BrowserTab, x: F64) -> Bool {
  color = color_of(tab, Vector { x }, z: 2.0)
  color.b > color.r + 30
}

// Whether any of the dark dots lie along a few inches of a board.
fn shows_dots(tab: BrowserTab, x: F64) -> Bool {
  List
    .filled_by(12, step => color_of(tab, Vector { x, y: 300.0 + F64(step) * 2.0 }))
    .any(color => color.b > color.r)
}

test "the lane shows the ball on its board, the dots ahead of it and the pins that stand" {
  tab = open_alley()
  expect shows_ball(tab, 0.0) and shows_pin(tab, 7) and shows_pin(tab, 10)
  set_shot(tab, 1, 0, 12, 0)
  expect shows_ball(tab, 20.2) and not shows_ball(tab, 0.0)
  expect shows_dots(tab, 20.2) and not shows_dots(tab, 0.0)
  bowl(tab)
  wait(300ms)
  expect shows_pin(tab, 7) and not shows_pin(tab, 10)
}

test "during a game, neither the lane nor the dots give the oil away" {
  hook = Shot { board: 12, angle: 200, speed: 17, spin: -150 }
  fresh = open_saved(game_after(:house, 3, []), :rex)
  set_shot(fresh, 12, 200, 17, -150)
  worn = open_saved(game_after(:house, 3, List.filled(24, hook)), :rex)
  expect worn.is_visible("Your strike line")
  expect worn.texts(css("figcaption")) == fresh.texts(css("figcaption"))
  for y in [60.0, 250.0, 400.0] {
    for x in [6.0, 12.0, 16.0] {
      expect color_of(worn, Vector { x, y }) == color_of(fresh, Vector { x, y })
    }
  }
}

test "a ball that strays on a worn lane is called out with its drift" {
  hook = Shot { board: 12, angle: 200, speed: 17, spin: -150 }
  tab = open_saved(game_after(:house, 3, List.filled(24, hook)), :rex)
  tab.click("Bowl")
  expect becomes_true(8s, () => tab.is_visible(css(".callout p")))
  expect tab.texts(css(".callout .drift")) == tab.texts(css(".coach h2.drifted"))
  expect tab.has_text(css(".callout"), "boards left")
}

test "traffic starts at nothing, and is shown just when the player can bowl" {
  tab = open_alley()
  expect shown_traffic(tab) == "Traffic: 0.0"
  tab.click("Bowl")
  expect shown_traffic(tab) == ""
}

test "a spare's traffic follows the controls" {
  tab = open_alley()
  set_shot(tab, 5, 0, 18, 0)
  bowl(tab)
  expect tab.has_text(css(".controls h2"), "Pick up the")
  for (board, expected) in [
    (3, "1.0"), (2, "0.0"), (5, "1.0"), (8, "0.0"), (7, "1.0"), (20, "0.0"),
  ] {
    set_shot(tab, board, 0, 18, 0)
    expect shown_traffic(tab) == "Traffic: {expected}"
  }
}

test "traffic leaves out the feet beyond where the dots or a ball enter the gutter" {
  tab = open_alley()
  set_shot(tab, 10, 400, 18, 0)
  bowl(tab)
  expect shown_traffic(tab) == "Traffic: 1.0"
  set_shot(tab, 10, 0, 18, 0)
  expect shown_traffic(tab) == "Traffic: 0.1"
  set_shot(tab, 3, 0, 18, 0)
  expect shown_traffic(tab) == "Traffic: 0.2"
}

test "traffic counts both bowlers' balls as a game goes on" {
  (balls, expected) = each((2, "2.0"), (15, "9.9"), (18, "11.6"))
  expect shown_traffic(open_kept(balls)) == "Traffic: {expected}"
}

// What the lane's description says about its tracks.
fn told_tracks(tab: BrowserTab) -> Text {
  said = tab.attribute(css("#lane"), "aria-label") else panic("the lane has no description")
  said.cut_text(", with ").1 else "none"
}

test "tracks are off at first, and stay on through a reload, a ball and a new game" {
  set_time_limit(120s)
  tab = open_kept(11)
  expect not are_tracks_on(tab) and told_tracks(tab) == "none"
  tab.press("t")
  expect told_tracks(tab) == "11 tracks, 6 of them yours"
  tab.reload()
  expect are_tracks_on(tab) and told_tracks(tab) == "11 tracks, 6 of them yours"

  // The ball's result is called out as its pins stop.
  tab.click("Bowl")
  while not tab.is_visible(css(".callout p")) {
    expect told_tracks(tab) == "11 tracks, 6 of them yours"
    wait(250ms)
  }

  expect told_tracks(tab) == "12 tracks, 7 of them yours"
  tab.click("New game")
  tab.click("Oil the lane")
  expect are_tracks_on(tab) and told_tracks(tab) == "none" and shown_traffic(tab) == "Traffic: 0.0"
}

// Whose track shows at a place. The bare wood has much more green than blue, and more red still.
fn track_at(tab: BrowserTab, x: F64, y: F64) -> Text {
  color = color_of(tab, Vector { x, y })
  if color.g > color.r { "you" } else if color.g < color.b + 15 { "rival" } else { "none" }
}

test "each track is painted in its bowler's color, only while Tracks is on" {
  (yours, rivals) =
    (Shot { ..shot.straight_ball, board: 3 }, Shot { ..shot.straight_ball, board: 37 })
  tab = open_saved(game_after(:house, 1, [yours, yours, rivals, rivals]), :rex)
  set_shot(tab, 20, 0, 18, 0)
  for expected in ["none none none", "you none rival", "none none none"] {
    wait(300ms)
    for y in [40.0, 300.0, 560.0] {
      expect [3.0, 7.0, 37.0].map(board => track_at(tab, lane.x_of(board), y)).join(" ") == expected
    }

    tab.click("Tracks")
  }
}

test "a track is where the ball really went, and not where fresh oil would have taken it" {
  game = kept_game(28)
  last = game.deliveries[24]
  (actual, on_fresh) = (Run.of(last.shot, last.oil), Run.of(last.shot, game.pattern.fresh()))
  expect last.bowler == :you and on_fresh.x_at(700.0) - actual.x_at(700.0) > 5.0
  colors = [24, 26].map(balls => {
    tab = open_saved(kept_game(balls), :vera, browser: "after {balls}")
    tab.click("Tracks")
    wait(300ms)
    color_of(tab, Vector { x: actual.x_at(660.0), y: 660.0 })
  })

  expect colors[1].r < colors[0].r - 15
}

test "the dots are dark with pale rims where a whole game's tracks are thickest" {
  tab = open_kept(28)
  tab.click("Tracks")
  wait(300ms)
  dots = Run.of(kept_game(0).pattern.opening_line, kept_game(0).oil)
  colors = List.filled_by(16, step => {
    y = 250.0 + F64(step) * 1.5
    color_of(tab, Vector { x: dots.x_at(y), y })
  })

  expect colors.any(it => max(it.r, it.g) < 70) and colors.any(it => min(it.r, it.b) > 220)
}

// The boards whose numbers show under the foul line, for a camera that's back there.
fn numbers_under_foul_line(tab: BrowserTab) -> List<Int> {
  stage = lane_view(tab)
  numbered_boards.filter(board => {
    foot = stage.foot_of(board)
    has_ink_near(tab, foot.x, foot.y + 12.0)
  })
}

test "the boards' numbers show under the foul line on a short phone" {
  set_time_limit(120s)
  (width, height) = each((375, 667), (320, 568))
  tab = open_kept(11)
  tab.resize(width, height)
  wait(300ms)
  expect numbers_under_foul_line(tab) == numbered_boards
}

test "the boards' numbers leave as the camera follows a ball, and come back for the next" {
  set_time_limit(120s)
  tab = open_kept(11)
  box = tab.bounding_box(css("#lane"))
  tab.click("Bowl")
  wait(3s)
  expect tab.is_visible("Your ball") and not tab.is_visible(css(".callout p"))
  for x in 7..910 by 13 { expect not has_ink_near(tab, F64(x), box.height - 6.0) }
  expect numbers_under_foul_line(tab) == []
  expect becomes_true(10s, () => tab.is_enabled("Bowl"))
  wait(300ms)
  expect numbers_under_foul_line(tab) == numbered_boards
}

// The pins, the ball on any board, and any place that the dots can be, out to the gutters' middles.
fn aimed_by(stage: LaneView) -> List<BoundingBox> {
  var boxes = pin.all.map(number => stage.box_around(pin.spot(number), 7.5, 7.5))
  for x in -25..=25 {
    boxes.push(stage.box_around(Vector { x: F64(x) }, radius, radius))
    for y in 0..=720 by 10 {
      boxes.push(stage.box_around(Vector { x: F64(x), y: F64(y) }, 0.0, 1.5))
    }
  }

  boxes
}

test "the coach's button is in view, covers nothing that the player aims by, and works by touch" {
  set_time_limit(120s)
  (width, height) =
    each((375, 667), (320, 568), (390, 800), (568, 320), (844, 390), (820, 1180), (1280, 800))

  tab = open_kept_on_touch_screen(11, width, height)
  target = role(:button, "Coach: aim 4 boards right")
  (button, stage) = (tab.bounding_box(target), tab.bounding_box(css("#lane")))
  expect button.width >= 44.0 and button.height >= 44.0 and not tab.overflows_horizontally(target)
  expect stage.x <= button.x and button.x + button.width <= min(stage.x + stage.width, F64(width))
  expect 0.0 <= stage.y <= button.y and button.y + button.height <= F64(height)
  for box in aimed_by(lane_view(tab)) + tab.bounding_boxes(css(".stage figure, .traffic p")) {
    expect not button.overlaps(box)
  }

  tab.tap(target)
  expect readings(tab) == ["17", "2.72° right", "17 mph", "325 rpm left"]
  expect tab.is_visible(target) and tab.is_enabled("Bowl")
}

fn is_inside(box: BoundingBox, outer: BoundingBox) -> Bool {
  (outer.x <= box.x and box.x + box.width <= outer.x + outer.width)
    and (outer.y <= box.y and box.y + box.height <= outer.y + outer.height)
}

// The lane is wide enough, and what lies on it is whole, and clear of the rest and of the pins.
fn expect_room_on_lane(tab: BrowserTab) {
  stage = lane_view(tab)
  expect stage.box.width >= 220.0
  expect not tab.overflows_horizontally(css("html, aside, .stage figure, .traffic p, .offer"))
  pins = pin.all.map(number => {
    head = stage.box_around(pin.spot(number), 12.5, 2.5)
    BoundingBox { ..head, height: 3.0 * head.height }
  })

  overlays = tab.bounding_boxes(css(".stage figure, .traffic p, .offer"))
  for at, box in overlays {
    expect is_inside(box, stage.box)
      and not (pins + overlays[..at]).any(other => box.overlaps(other))
  }

  map = tab.bounding_box(css(".stage figure"))
  expect tab.bounding_boxes(css(".stage figure > *")).all(part => is_inside(part, map))
}

// Each number is painted under the foul line, with nothing over it and a gap before the next.
fn expect_clear_numbers(tab: BrowserTab) {
  stage = lane_view(tab)
  line = stage.camera.see(Vector {})
  pitch = 5.0 * lane.board_width * line.scale
  room = stage.box.height - line.y
  middle = line.y + min(room - 5.0, 14.0)
  for board in numbered_boards {
    x = stage.foot_of(board).x
    expect has_ink_near(tab, x, middle)
    for rise in -3..=3 {
      expect tab.color_at(css("#lane"), x + pitch / 2.0, middle + F64(rise)).g < 110
    }
  }

  half_row = 3.0 * pitch + min(pitch / 2.0, 9.0)
  row = BoundingBox {
    x: stage.box.x + line.x - half_row,
    y: stage.box.y + line.y,
    width: 2.0 * half_row,
    height: room,
  }

  expect not tab.bounding_boxes(css(".stage figure, .traffic p, .offer"))
    .any(box => box.overlaps(row))
}

test "a small window has the whole lane in view, and the controls can be reached" {
  set_time_limit(120s)
  (width, height) = each((412, 400), (360, 340), (427, 267), (320, 200))
  tab = open_kept_on_touch_screen(11, width, height)
  wait(300ms)
  expect tab.is_visible("Coach: aim 4 boards right")
  expect_room_on_lane(tab)
  expect_clear_numbers(tab)
  window = BoundingBox { x: 0.0, y: 0.0, width: F64(width), height: F64(height) }
  expect is_inside(tab.bounding_box(css("#lane")), window)

  // A finger on the lane aims, so there has to be somewhere else to scroll by.
  expect tab.bounding_box(css("#lane")).height <= F64(height) - 44.0
  for slider in ["Board", "Angle", "Speed", "Spin"] { tab.tap(slider) }
  expect readings(tab) == ["20", "Straight", "17 mph", "None"]
  tab.tap("Bowl")
  expect is_inside(tab.bounding_box("Skip"), tab.bounding_box(css("#lane")))
}

test "a window that has room for the lane keeps its layout" {
  (width, height, expected) = each(
    (667, 375, "8 364 651 86, 8 45 320 311, 339 45 320 201"),
    (375, 667, "8 40 359 86, 8 134 359 272, 8 414 359 201"),
    (1280, 800, "16 53 1248 108, 16 172 917 612, 944 172 320 340"),
    (568, 320, "8 309 552 86, 8 45 221 256, 240 45 320 201"),
    (360, 361, "8 40 344 86, 8 134 344 192, 8 334 344 201"),
  )

  tab = open_kept(11)
  tab.resize(width, height)
  places = tab.bounding_boxes(css(".scoreboard, #lane, .controls")).map(box => {
    [box.x, box.y, box.width, box.height].map(it => it.to_fixed(0)).join(" ")
  })

  expect places.join(", ") == expected
}

// The smallest windows, those on each side of a change of layout, and some that are drawn.
fn windows() -> List<(Int, Int)> {
  var sizes = List<(Int, Int)>(), rng = random.new(1)
  for width in [320, 432, 501, 567, 568, 760, 761, 1000, 1001] {
    for height in [200, 215, 260, 320, 500, 501] { sizes.push((width, height)) }
  }

  for (wider, taller) in [(450, 100), (450, 500), (1600, 1200)] {
    for _ in 0..10 {
      sizes.push((320 + rng.below(wider), 200 + rng.below(taller)))
    }
  }

  sizes
}

test "every window of at least 320 by 200 has room for the lane and all that's on it" {
  set_time_limit(180s)

  // These have the coach's button, traffic of two digits, and the notice that takes the lane's
  // room.
  tab = match each("button", "traffic", "notice") {
    "button" => open_kept(11)
    "traffic" => open_kept(18)
    else => open_stored("not json")
  }

  for (width, height) in windows() {
    tab.resize(width, height)
    wait(300ms)
    expect_room_on_lane(tab)
    expect_clear_numbers(tab)
  }
}

// Expects a whole dot level with the head pin, within a quarter of a board of the pin map's figure.
fn expect_last_dot_at_figure(tab: BrowserTab) {
  figure = tab.texts(css("figcaption b"))[0].strip_prefix("board ")?.to_float()
    else panic("the dots reach the gutter")

  wanted = pixel_of(tab, Vector { x: lane.x_of(figure), y: lane.head_pin_y })
  var dark = List<Vector>()
  for across in -3..=3 {
    for down in -3..=3 {
      pixel = Vector {
        x: wanted.x.floor() + F64(across) + 0.5,
        y: wanted.y.floor() + F64(down) + 0.5,
      }

      color = tab.color_at(css("#lane"), pixel.x.floor(), pixel.y.floor())
      if color.r < 70 and color.b > color.r + 25 { dark.push(pixel) }
    }
  }

  // A dot is 4 pixels across.
  expect dark.size >= 7
  (x, y) = (dark.sum(it => it.x) / F64(dark.size), dark.sum(it => it.y) / F64(dark.size))
  expect x.is_near(wanted.x, 0.25 * lane.board_width * wanted.scale) and y.is_near(wanted.y, 0.75)
}

test "after the coach's button, the last dot is where the pin map says" {
  tab = open_kept(7)
  if each(false, true) { tab.press("t") }
  tab.press("c")
  wait(300ms)
  expect readings(tab) == ["17", "2.54° right", "17 mph", "325 rpm left"]
  expect tab.texts(css("figcaption b")) == ["board 15.6"]
  expect_last_dot_at_figure(tab)
}

test "whatever the line, its last dot shows where the pin map says, even at a pin's foot" {
  set_time_limit(120s)
  tab = open_kept(7)
  if each(false, true) { tab.press("t") }
  var rng = random.new(1), tried = 0
  while tried < 20 {
    style = shot.straight_ball.nudged(
      board: rng.below(39) - 19,
      speed: rng.below(11) - 6,
      spin: 25 * (rng.below(41) - 20),
    )

    // The first ends under the head pin, and the rest from one edge of the lane to the other.
    board = if tried == 0 { 20.0 } else { F64(2 * tried) }
    line = aim.quickly_at(board, style, kept_game(0).oil) else continue
    set_line(tab, line)
    wait(300ms)
    expect_last_dot_at_figure(tab)
    tried += 1
  }
}
