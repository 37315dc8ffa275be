import test_tabs
import ./helpers { bowl_gutter_ball, marks, open_stored }

const unreadable_game = `{"game":{"pattern":"house","rival":"rex","seed":1,"shots":[{"board":99}]},"best_score":212,"is_muted":true}`

test "a game that can't be read leaves the best score and the sound alone" with test_tabs {
  tab = open_stored(unreadable_game)
  expect marks(tab, "you")[0] == ""
    and tab.is_visible("Your best: 212")
    and tab.is_visible("Unmute")
  bowl_gutter_ball(tab)
  tab.reload()
  expect marks(tab, "you")[0] == "–"
    and tab.is_visible("Your best: 212")
    and tab.is_visible("Unmute")
}
