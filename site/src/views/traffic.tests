// The traffic that's written on the lane.
import test_tabs { css }
import /site/src/helpers { bowl, open_alley, open_kept, set_shot, shown_traffic }

with test_tabs

test "traffic starts at nothing, and is shown just when the player can bowl" {
  tab = open_alley()
  expect shown_traffic(tab) == "Traffic: 0.0"
  tab.click("Bowl")
  expect shown_traffic(tab) == ""
}

test "a spare's traffic follows the controls" {
  tab = open_alley()
  set_shot(tab, 5, 0, 18, 0)
  bowl(tab)
  expect tab.has_text(css(".controls h2"), "Pick up the")
  for (board, expected) in [
    (3, "1.0"), (2, "0.0"), (5, "1.0"), (8, "0.0"), (7, "1.0"), (20, "0.0"),
  ] {
    set_shot(tab, board, 0, 18, 0)
    expect shown_traffic(tab) == "Traffic: {expected}"
  }
}

test "traffic leaves out the feet beyond where the dots or a ball enter the gutter" {
  tab = open_alley()
  set_shot(tab, 10, 400, 18, 0)
  bowl(tab)
  expect shown_traffic(tab) == "Traffic: 1.0"
  set_shot(tab, 10, 0, 18, 0)
  expect shown_traffic(tab) == "Traffic: 0.1"
  set_shot(tab, 3, 0, 18, 0)
  expect shown_traffic(tab) == "Traffic: 0.2"
}

test "traffic counts both bowlers' balls as a game goes on" {
  (balls, expected) = each((2, "2.0"), (15, "9.9"), (18, "11.6"))
  expect shown_traffic(open_kept(balls)) == "Traffic: {expected}"
}
