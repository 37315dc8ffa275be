// What's painted on the lane, and the result that's called out over it.
import test_tabs { BrowserTab, becomes_true, css, wait }
import /site/src/helpers { bowl, open_alley, open_kept, open_saved, set_shot }
import /site/src/pixels { color_of, has_ink_near, numbered_boards, numbers_under_foul_line }
import /site/src/rules/fixtures { game_after }
import /site/src/rules/pin
import /site/src/rules/shot { Shot }
import /site/src/rules/vector { Vector }

with test_tabs

fn shows_pin(tab: BrowserTab, number: pin.Number) -> Bool {
  color_of(tab, pin.spot(number), z: 5.0).g > 150
}

fn shows_ball(tab: BrowserTab, x: F64) -> Bool {
  color = color_of(tab, Vector { x }, z: 2.0)
  color.b > color.r + 30
}

// Whether any of the dark dots lie along a few inches of a board.
fn shows_dots(tab: BrowserTab, x: F64) -> Bool {
  List
    .filled_by(12, step => color_of(tab, Vector { x, y: 300.0 + F64(step) * 2.0 }))
    .any(color => color.b > color.r)
}

test "the lane shows the ball on its board, the dots ahead of it and the pins that stand" {
  tab = open_alley()
  expect shows_ball(tab, 0.0) and shows_pin(tab, 7) and shows_pin(tab, 10)
  set_shot(tab, 1, 0, 12, 0)
  expect shows_ball(tab, 20.2) and not shows_ball(tab, 0.0)
  expect shows_dots(tab, 20.2) and not shows_dots(tab, 0.0)
  bowl(tab)
  wait(300ms)
  expect shows_pin(tab, 7) and not shows_pin(tab, 10)
}

test "during a game, neither the lane nor the dots give the oil away" {
  hook = Shot { board: 12, angle: 200, speed: 17, spin: -150 }
  fresh = open_saved(game_after(:house, 3, []), :rex)
  set_shot(fresh, 12, 200, 17, -150)
  worn = open_saved(game_after(:house, 3, List.filled(24, hook)), :rex)
  expect worn.is_visible("Your strike line")
  expect worn.texts(css("figcaption")) == fresh.texts(css("figcaption"))
  for y in [60.0, 250.0, 400.0] {
    for x in [6.0, 12.0, 16.0] {
      expect color_of(worn, Vector { x, y }) == color_of(fresh, Vector { x, y })
    }
  }
}

test "a ball that strays on a worn lane is called out with its drift" {
  hook = Shot { board: 12, angle: 200, speed: 17, spin: -150 }
  tab = open_saved(game_after(:house, 3, List.filled(24, hook)), :rex)
  tab.click("Bowl")
  expect becomes_true(8s, () => tab.is_visible(css(".callout p")))
  expect tab.texts(css(".callout .drift")) == tab.texts(css(".coach h2.drifted"))
  expect tab.has_text(css(".callout"), "boards left")
}

test "the boards' numbers leave as the camera follows a ball, and come back for the next" {
  set_time_limit(120s)
  tab = open_kept(11)
  box = tab.bounding_box(css("#lane"))
  tab.click("Bowl")
  wait(3s)
  expect tab.is_visible("Your ball") and not tab.is_visible(css(".callout p"))
  for x in 7..910 by 13 { expect not has_ink_near(tab, F64(x), box.height - 6.0) }
  expect numbers_under_foul_line(tab) == []
  expect becomes_true(10s, () => tab.is_enabled("Bowl"))
  wait(300ms)
  expect numbers_under_foul_line(tab) == numbered_boards
}
