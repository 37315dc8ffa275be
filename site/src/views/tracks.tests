// The tracks that are painted on the lane.
import test_tabs { BrowserTab, css, wait }
import /site/src/helpers {
  are_tracks_on, kept_game, open_kept, open_saved, set_shot, shown_traffic,
}
import /site/src/pixels { color_of }
import /site/src/rules/ball { Run }
import /site/src/rules/fixtures { game_after }
import /site/src/rules/lane
import /site/src/rules/shot { Shot }
import /site/src/rules/vector { Vector }

with test_tabs

// What the lane's description says about its tracks.
fn told_tracks(tab: BrowserTab) -> Text {
  said = tab.attribute(css("#lane"), "aria-label") else panic("the lane has no description")
  said.cut_text(", with ").1 else "none"
}

test "tracks are off at first, and stay on through a reload, a ball and a new game" {
  set_time_limit(120s)
  tab = open_kept(11)
  expect not are_tracks_on(tab) and told_tracks(tab) == "none"
  tab.press("t")
  expect told_tracks(tab) == "11 tracks, 6 of them yours"
  tab.reload()
  expect are_tracks_on(tab) and told_tracks(tab) == "11 tracks, 6 of them yours"

  // The ball's result is called out as its pins stop.
  tab.click("Bowl")
  while not tab.is_visible(css(".callout p")) {
    expect told_tracks(tab) == "11 tracks, 6 of them yours"
    wait(250ms)
  }

  expect told_tracks(tab) == "12 tracks, 7 of them yours"
  tab.click("New game")
  tab.click("Oil the lane")
  expect are_tracks_on(tab) and told_tracks(tab) == "none" and shown_traffic(tab) == "Traffic: 0.0"
}

// Whose track shows at a place. The bare wood has much more green than blue, and more red still.
fn track_at(tab: BrowserTab, x: F64, y: F64) -> Text {
  color = color_of(tab, Vector { x, y })
  if color.g > color.r { "you" } else if color.g < color.b + 15 { "rival" } else { "none" }
}

test "each track is painted in its bowler's color, only while Tracks is on" {
  (yours, rivals) =
    (Shot { ..shot.straight_ball, board: 3 }, Shot { ..shot.straight_ball, board: 37 })
  tab = open_saved(game_after(:house, 1, [yours, yours, rivals, rivals]), :rex)
  set_shot(tab, 20, 0, 18, 0)
  for expected in ["none none none", "you none rival", "none none none"] {
    wait(300ms)
    for y in [40.0, 300.0, 560.0] {
      expect [3.0, 7.0, 37.0].map(board => track_at(tab, lane.x_of(board), y)).join(" ") == expected
    }

    tab.click("Tracks")
  }
}

test "a track is where the ball really went, and not where fresh oil would have taken it" {
  game = kept_game(28)
  last = game.deliveries[24]
  (actual, on_fresh) = (Run.of(last.shot, last.oil), Run.of(last.shot, game.pattern.fresh()))
  expect last.bowler == :you and on_fresh.x_at(700.0) - actual.x_at(700.0) > 5.0
  colors = [24, 26].map(balls => {
    tab = open_saved(kept_game(balls), :vera, browser: "after {balls}")
    tab.click("Tracks")
    wait(300ms)
    color_of(tab, Vector { x: actual.x_at(660.0), y: 660.0 })
  })

  expect colors[1].r < colors[0].r - 15
}
