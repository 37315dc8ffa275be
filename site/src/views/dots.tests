// The dots on the lane, and the pin map that says where they end.
import random
import test_tabs { BrowserTab, css, wait }
import /site/src/helpers { bowl, kept_game, open_alley, open_kept, readings, set_line, set_shot }
import /site/src/pixels { color_of, pixel_of }
import /site/src/rules/aim
import /site/src/rules/ball { Run }
import /site/src/rules/lane
import /site/src/rules/shot
import /site/src/rules/vector { Vector }

with test_tabs

test "the map of the deck shows the pins that stand, and where the dots meet them" {
  tab = open_alley()
  set_shot(tab, 1, 0, 12, 0)
  expect tab.texts(css("figcaption b")) == ["board 1.0"]
  expect (tab.attribute(css("circle.ball"), "cx") else "").starts_with("20.2")
  tab.type("Angle", "100")
  expect tab.texts(css("figcaption b")) == ["the gutter"]
  tab.type("Angle", "0")
  bowl(tab)
  expect tab.texts(css(".standing text")).join(" ") == "1 2 3 4 5 6 7 8 9"
}

test "the dots are dark with pale rims where a whole game's tracks are thickest" {
  tab = open_kept(28)
  tab.click("Tracks")
  wait(300ms)
  dots = Run.of(kept_game(0).pattern.opening_line, kept_game(0).oil)
  colors = List.filled_by(16, step => {
    y = 250.0 + F64(step) * 1.5
    color_of(tab, Vector { x: dots.x_at(y), y })
  })

  expect colors.any(it => max(it.r, it.g) < 70) and colors.any(it => min(it.r, it.b) > 220)
}

// Expects a whole dot level with the head pin, within a quarter of a board of the pin map's figure.
fn expect_last_dot_at_figure(tab: BrowserTab) {
  figure = tab.texts(css("figcaption b"))[0].strip_prefix("board ")?.to_float()
    else panic("the dots reach the gutter")

  wanted = pixel_of(tab, Vector { x: lane.x_of(figure), y: lane.head_pin_y })
  var dark = List<Vector>()
  for across in -3..=3 {
    for down in -3..=3 {
      pixel = Vector {
        x: wanted.x.floor() + F64(across) + 0.5,
        y: wanted.y.floor() + F64(down) + 0.5,
      }

      color = tab.color_at(css("#lane"), pixel.x.floor(), pixel.y.floor())
      if color.r < 70 and color.b > color.r + 25 { dark.push(pixel) }
    }
  }

  // A dot is 4 pixels across.
  expect dark.size >= 7
  (x, y) = (dark.sum(it => it.x) / F64(dark.size), dark.sum(it => it.y) / F64(dark.size))
  expect x.is_near(wanted.x, 0.25 * lane.board_width * wanted.scale) and y.is_near(wanted.y, 0.75)
}

test "after the coach's button, the last dot is where the pin map says" {
  tab = open_kept(7)
  if each(false, true) { tab.press("t") }
  tab.press("c")
  wait(300ms)
  expect readings(tab) == ["17", "2.54° right", "17 mph", "325 rpm left"]
  expect tab.texts(css("figcaption b")) == ["board 15.6"]
  expect_last_dot_at_figure(tab)
}

test "whatever the line, its last dot shows where the pin map says, even at a pin's foot" {
  set_time_limit(120s)
  tab = open_kept(7)
  if each(false, true) { tab.press("t") }
  var rng = random.new(1), tried = 0
  while tried < 20 {
    style = shot.straight_ball.nudged(
      board: rng.below(39) - 19,
      speed: rng.below(11) - 6,
      spin: 25 * (rng.below(41) - 20),
    )

    // The first ends under the head pin, and the rest from one edge of the lane to the other.
    board = if tried == 0 { 20.0 } else { F64(2 * tried) }
    line = aim.quickly_at(board, style, kept_game(0).oil) else continue
    set_line(tab, line)
    wait(300ms)
    expect_last_dot_at_figure(tab)
    tried += 1
  }
}
