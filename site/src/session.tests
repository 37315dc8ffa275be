import test_tabs { becomes_true, css, wait }
import ./helpers { kept_game, marks, open_alley, open_saved, readings }
import ./rules/fixtures { one_pin_a_frame }

with test_tabs

test "the opening line strikes, and then the rival takes a turn" {
  tab = open_alley()
  expect readings(tab) == ["20", "2.20° right", "17 mph", "325 rpm left"]
  tab.click("Bowl")
  expect tab.is_disabled("Bowl") and tab.is_disabled("Board")
  expect becomes_true(6s, () => tab.texts(css(".callout p")) == ["You Strike"])
  expect becomes_true(3s, () => tab.is_visible("Rex is bowling"))
  expect becomes_true(15s, () => tab.is_enabled("Bowl"))
  expect tab.is_visible("Your strike line")
}

test "a ball waits while the tab is hidden" {
  tab = open_alley()
  tab.click("Bowl")
  wait(1s)
  tab.hide()
  wait(1m)
  tab.show()
  wait(500ms)
  expect tab.is_visible("Your ball") and tab.count(css(".callout p")) == 0
}

test "a whole game of balls that are bowled as they're set has the marks that its seed gives" {
  set_time_limit(120s)
  (opponent, yours, theirs, verdict) = each(
    (
      Rival.dot,
      "X X X 9– 7– 7– 81 8– 9– 9/7",
      "8/ 71 8– X 62 62 8/ 5/ 71 9/7",
      "You win, 144 to 124",
    ),
    (Rival.rex, "X 9– 9– X X X 8– 9/ 8/ 8/6", "9/ 9/ 9/ X X 8/ 9/ X X 7/7", "Rex wins, 209 to 173"),
  )

  tab = open_saved(kept_game(0), opponent)
  while not tab.is_visible("Play again") { helpers.bowl(tab) }
  expect marks(tab, "you").join(" ") == yours and marks(tab, "rival").join(" ") == theirs
  expect tab.texts(css(".review h2")) == [verdict]
}

test "a new game in the middle of a ball leaves nothing of the old one" {
  tab = open_alley()
  tab.click("Bowl")
  wait(1s)
  tab.click("New game")
  expect tab.is_visible("This ends the game that you're playing.")
  tab.click("Vera")
  tab.click("Long")
  tab.click("Oil the lane")
  wait(10s)
  for _ in 0..2 {
    expect marks(tab, "you")[0] == "" and tab.texts(css(".name")) == ["You", "Vera"]
    expect readings(tab) == ["15", "1.14° right", "18 mph", "300 rpm left"]
    expect tab.is_enabled("Bowl")
    tab.reload()
  }
}

test "canceling a new game changes nothing" {
  tab = open_saved(one_pin_a_frame(4), :dot)
  tab.click("New game")
  tab.click("Vera")
  tab.click("Cancel")
  expect marks(tab, "you")[0] == "1–" and tab.texts(css(".name")) == ["You", "Dot"]
  tab.click("New game")
  expect tab.is_checked("Dot")
}
