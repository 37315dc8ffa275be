import test_tabs { BrowserTab, css, wait }
import /site/src/draw/oil_map { Plot }
import /site/src/helpers { bowl, marks, open_alley, open_kept, open_saved, set_shot, shown_traffic }
import /site/src/rules/ball { Run }
import /site/src/rules/fixtures { game_after }
import /site/src/rules/game { Game }
import /site/src/rules/lane
import /site/src/rules/pattern { Pattern }
import /site/src/rules/pin
import /site/src/rules/vector { Vector }

with test_tabs

const map = "figure canvas"

fn color_on_map(tab: BrowserTab, board: F64, foot: F64) -> test_tabs.TestColor {
  box = tab.bounding_box(css(map))
  (x, y) = Plot.within(box.width, box.height).at(Vector { x: lane.x_of(board), y: foot * 12.0 })
  tab.color_at(css(map), x, y)
}

fn is_bare(color: test_tabs.TestColor) -> Bool { (color.r, color.g, color.b) == (30, 33, 60) }

fn choose_frame(tab: BrowserTab, frame: Int) {
  tab.click(css("[role=tab]:nth-of-type({frame})"))
  wait(300ms)
}

test "a whole game ends with a map of each frame's oil" {
  set_time_limit(120s)
  tab = open_alley()

  // Every ball runs down the left edge, where the rival never goes, and the first clips the 7 pin.
  for ball in 0..20 {
    expect tab.count(css(map)) == 0
    if ball < 2 { set_shot(tab, 39, 0, 12, 0) }
    bowl(tab)
  }

  expect marks(tab, "you") == List<Text>.filled(10, "1–")
  expect tab.texts(css(".review h2")) == ["Rex wins, {tab.texts(css(".total.by-rival"))[0]} to 10"]
  expect tab.count(css("[role=tab]")) == 10

  choose_frame(tab, 1)
  expect is_bare(color_on_map(tab, 37.0, 20.5)) and is_bare(color_on_map(tab, 37.0, 50.5))

  choose_frame(tab, 10)
  (front, back) = (color_on_map(tab, 37.0, 20.5), color_on_map(tab, 37.0, 50.5))
  expect front.r > front.b and back.b > 80 and back.b > back.r
  expect is_bare(color_on_map(tab, 35.0, 20.5))
  expect tab.texts(css(".why p")) == [
    "Board 39 · straight · 12 mph · no spin",
    "Traffic: 18.0",
    "It reached board 39.0.",
    "With no spin, it would have gone straight on any oil.",
  ]

  tab.click("All the oil")
  wait(300ms)
  expect color_on_map(tab, 35.0, 20.5).b > color_on_map(tab, 37.0, 20.5).b + 20
  expect color_on_map(tab, 35.0, 50.5).b < 70
}

// Both bowlers stay on the opening line all game, so it drifts a long way.
fn stubborn() -> Game {
  game_after(:house, 2, List.filled(42, Pattern.house.opening_line))
}

test "each frame lists its balls, and draws and explains the one that's chosen" {
  game = stubborn()
  tab = open_saved(game, :vera)
  choose_frame(tab, 5)
  in_frame = game.deliveries.filter(it => it.frame == 4)
  expect tab.texts(css(".balls .who")).map(name => name == "Vera")
    == in_frame.map(it => it.bowler == :rival)

  tab.click(css(".balls li:last-child button"))
  wait(300ms)
  last = in_frame[in_frame.size - 1]
  run = Run.of(last.shot, last.oil)
  reached = run.entry_board() else panic("it's in the gutter")
  expect tab.texts(css(".why p"))[2]
    == "It reached board {reached.to_fixed(1)}, where fresh oil would have taken it to board 17.7."
  expect tab.texts(css(".chosen small"))
    == ["Drifted {(reached.round_to(1) - 17.7).to_fixed(1)} boards left"]

  // The rival's pink line is where the ball went, and not where fresh oil would have taken it.
  on_fresh = Run.of(last.shot, Pattern.house.fresh())
  expect color_on_map(tab, lane.board_at(run.x_at(660.0)), 55.0).r > 200
  expect color_on_map(tab, lane.board_at(on_fresh.x_at(660.0)) + 1.0, 55.0).r < 120
}

test "the review opens on the player's worst drift, and says how much oil has gone" {
  game = stubborn()
  tab = open_saved(game, :vera)
  expect tab.texts(css("[role=tab]"))[0] == "Frame 1 held"

  // The first ball to hook all the way from board 17.7 to the gutter can't be outdone.
  worst = game.deliveries.first_where(
    it => it.bowler == :you and Run.of(it.shot, it.oil).entry_board() is none
  ) else panic("no ball reached the gutter")
  expect tab.texts(css("[aria-selected=true] b")) == ["Frame {worst.frame + 1}"]
  expect tab.texts(css(".chosen small")) == ["Drifted 21.8 boards left"]
  expect tab.texts(css(".chosen .who")) == ["You"]

  left = F64(game.oil.total()) / F64(Pattern.house.fresh().total())
  expect tab.has_text(
    css(".review header"),
    "{game.deliveries.size} balls carried off {(100.0 - 100.0 * left).to_fixed(0)}% of",
  )
}

test "the map shows the fresh-oil line in white dots, and the pins that stood as solid" {
  game = stubborn()
  tab = open_saved(game, :vera)
  choose_frame(tab, 5)
  opener = game.deliveries.first_where(it => it.frame == 4) else panic("no fifth frame")
  on_fresh = Run.of(opener.shot, Pattern.house.fresh())
  expect List
    .filled_by(8, step => 600.0 + F64(step) * 2.0)
    .any(y => color_on_map(tab, lane.board_at(on_fresh.x_at(y)), y / 12.0).r > 200)

  box = tab.bounding_box(css(map))
  solid = pin.all.filter(number => {
    (x, y) = Plot.within(box.width, box.height).pin_at(number)
    tab.color_at(css(map), x, y).a > 0
  })

  expect solid == opener.left and 0 < solid.size < 10
}

test "each frame's tab has that frame's oil, and the drift of the player's first ball" {
  tab = open_saved(stubborn(), :vera)
  choose_frame(tab, 5)
  drifted = tab.texts(css(".chosen small"))[0].split(' ').list()[1]
  expect tab.texts(css("[role=tab]"))[4] == "Frame 5 {drifted} left"

  // Every ball has started from the middle board.
  starts = [1, 3, 10].map(frame => {
    thumbnail = css("[role=tab]:nth-of-type({frame}) canvas")
    box = tab.bounding_box(thumbnail)
    tab.color_at(thumbnail, box.width / 2.0, box.height - 2.0).r
  })

  expect 30 == starts[0] < starts[1] < starts[2]
}

test "the chosen ball has the traffic that its shot had just before it was bowled" {
  tab = open_kept(33)
  for (frame, expected) in [(10, "16.1"), (5, "8.0"), (1, "0.0")] {
    choose_frame(tab, frame)
    expect shown_traffic(tab) == "Traffic: {expected}"
  }

  tab.click(css(".balls li:last-child button"))
  expect tab.texts(css(".chosen .who")) == ["Vera"] and shown_traffic(tab) == "Traffic: 1.0"
}

test "the rival's last ball has its shot, its traffic and both causes of its drift" {
  tab = open_kept(33)
  choose_frame(tab, 10)
  tab.click(css(".balls li:last-child button"))
  said = tab.texts(css(".why p"))
  expect tab.texts(css(".chosen .who")) == ["Vera"]
  expect said[..3] == [
    "Board 23 · 3.11° right · 17 mph · 325 rpm left",
    "Traffic: 10.5",
    "It reached board 16.9, where fresh oil would have taken it to board 14.3.",
  ]

  expect said[4..6] == [
    "The drier boards gripped it sooner, and moved it 4.6 boards left.",
    "Oil smeared down the lane made it skid, and moved it 2.0 boards right.",
  ]
}
