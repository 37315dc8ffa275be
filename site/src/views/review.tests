import test_tabs { BrowserTab, css, wait }
import /site/src/draw/oil_map { Plot }
import /site/src/helpers { bowl, marks, open_alley, set_shot }
import /site/src/rules/lane
import /site/src/rules/vector { Vector }

with test_tabs

const map = "figure canvas"

fn color_on_map(tab: BrowserTab, board: F64, foot: F64) -> test_tabs.TestColor {
  box = tab.bounding_box(css(map))
  (x, y) = Plot.within(box.width, box.height).at(Vector { x: lane.x_of(board), y: foot * 12.0 })
  tab.color_at(css(map), x, y)
}

fn is_bare(color: test_tabs.TestColor) -> Bool { (color.r, color.g, color.b) == (30, 33, 60) }

fn choose_frame(tab: BrowserTab, frame: Int) {
  tab.click(css("[role=tab]:nth-of-type({frame})"))
  wait(300ms)
}

test "a whole game ends with a map of each frame's oil" {
  set_time_limit(120s)
  tab = open_alley()

  // Every ball runs down the left edge, where the rival never goes, and the first clips the 7 pin.
  for ball in 0..20 {
    expect tab.count(css(map)) == 0
    if ball < 2 { set_shot(tab, 39, 0, 12, 0) }
    bowl(tab)
  }

  expect marks(tab, "you") == List<Text>.filled(10, "1–")
  expect tab.texts(css(".review h2")) == ["Rex wins, {tab.texts(css(".total.by-rival"))[0]} to 10"]
  expect tab.count(css("[role=tab]")) == 10

  choose_frame(tab, 1)
  expect is_bare(color_on_map(tab, 37.0, 20.5)) and is_bare(color_on_map(tab, 37.0, 50.5))

  choose_frame(tab, 10)
  (front, back) = (color_on_map(tab, 37.0, 20.5), color_on_map(tab, 37.0, 50.5))
  expect front.r > front.b and back.b > 80 and back.b > back.r
  expect is_bare(color_on_map(tab, 35.0, 20.5))
  expect tab.texts(css(".why p")) == [
    "Board 39 · straight · 12 mph · no spin",
    "It reached board 39.0.",
    "With no spin, it would have gone straight on any oil.",
  ]

  tab.click("All the oil")
  wait(300ms)
  expect color_on_map(tab, 35.0, 20.5).b > color_on_map(tab, 37.0, 20.5).b + 20
  expect color_on_map(tab, 35.0, 50.5).b < 70
}
