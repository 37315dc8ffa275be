import test_tabs { BrowserTab, TestColor, becomes_true, css, wait }
import /site/src/draw/camera { Camera }
import /site/src/helpers {
  bowl, game_after, open_alley, open_kept, open_saved, set_shot, shown_traffic,
}
import /site/src/rules/pin
import /site/src/rules/shot { Shot }
import /site/src/rules/vector { Vector }

with test_tabs

fn color_of(tab: BrowserTab, place: Vector, z: F64 = 0.0) -> TestColor {
  box = tab.bounding_box(css("#lane"))
  point = Camera(box.width, box.height, 0.0).see(place, z: z)
  tab.color_at(css("#lane"), point.x, point.y)
}

fn shows_pin(tab: BrowserTab, number: pin.Number) -> Bool {
  color_of(tab, pin.spot(number), z: 5.0).g > 150
}

fn shows_ball(tab: BrowserTab, x: F64) -> Bool {
  color = color_of(tab, Vector { x }, z: 2.0)
  color.b > color.r + 30
}

// Whether any of the guide's dark dots lie along a few inches of a board.
fn shows_guide(tab: BrowserTab, x: F64) -> Bool {
  List
    .filled_by(12, step => color_of(tab, Vector { x, y: 300.0 + F64(step) * 2.0 }))
    .any(color => color.b > color.r)
}

test "the lane shows the ball on its board, the guide ahead of it and the pins that stand" {
  tab = open_alley()
  expect shows_ball(tab, 0.0) and shows_pin(tab, 7) and shows_pin(tab, 10)
  set_shot(tab, 1, 0, 12, 0)
  expect shows_ball(tab, 20.2) and not shows_ball(tab, 0.0)
  expect shows_guide(tab, 20.2) and not shows_guide(tab, 0.0)
  bowl(tab)
  wait(300ms)
  expect shows_pin(tab, 7) and not shows_pin(tab, 10)
}

test "during a game, neither the lane nor the guide gives the oil away" {
  hook = Shot { board: 12, angle: 200, speed: 17, spin: -150 }
  fresh = open_saved(game_after(:house, 3, []), :rex)
  set_shot(fresh, 12, 200, 17, -150)
  worn = open_saved(game_after(:house, 3, List.filled(24, hook)), :rex)
  expect worn.is_visible("Your strike line")
  expect worn.texts(css("figcaption")) == fresh.texts(css("figcaption"))
  for y in [60.0, 250.0, 400.0] {
    for x in [6.0, 12.0, 16.0] {
      expect color_of(worn, Vector { x, y }) == color_of(fresh, Vector { x, y })
    }
  }
}

test "a ball that strays on a worn lane is called out with its drift" {
  hook = Shot { board: 12, angle: 200, speed: 17, spin: -150 }
  tab = open_saved(game_after(:house, 3, List.filled(24, hook)), :rex)
  tab.click("Bowl")
  expect becomes_true(8s, () => tab.is_visible(css(".callout p")))
  expect tab.texts(css(".callout .drift")) == tab.texts(css(".coach h2.drifted"))
  expect tab.has_text(css(".callout"), "boards left")
}

test "traffic starts at nothing, and is shown just when the player can bowl" {
  tab = open_alley()
  expect shown_traffic(tab) == "Traffic: 0.0"
  tab.click("Bowl")
  expect shown_traffic(tab) == ""
}

test "a spare's traffic follows the controls" {
  tab = open_alley()
  set_shot(tab, 5, 0, 18, 0)
  bowl(tab)
  expect tab.has_text(css(".controls h2"), "Pick up the")
  for (board, expected) in [
    (3, "1.0"), (2, "0.0"), (5, "1.0"), (8, "0.0"), (7, "1.0"), (20, "0.0"),
  ] {
    set_shot(tab, board, 0, 18, 0)
    expect shown_traffic(tab) == "Traffic: {expected}"
  }
}

test "traffic leaves out the feet beyond where the dots or a ball enter the gutter" {
  tab = open_alley()
  set_shot(tab, 10, 400, 18, 0)
  bowl(tab)
  expect shown_traffic(tab) == "Traffic: 1.0"
  set_shot(tab, 10, 0, 18, 0)
  expect shown_traffic(tab) == "Traffic: 0.1"
  set_shot(tab, 3, 0, 18, 0)
  expect shown_traffic(tab) == "Traffic: 0.2"
}

test "traffic counts both bowlers' balls as a game goes on" {
  (balls, expected) = each((2, "2.0"), (15, "9.9"), (18, "11.6"))
  expect shown_traffic(open_kept(balls)) == "Traffic: {expected}"
}
