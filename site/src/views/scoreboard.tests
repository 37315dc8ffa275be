import test_tabs { becomes_true, css, wait }
import /site/src/helpers {
  bowl, bowl_gutter_ball, marks, open_alley, open_saved, running_totals, set_shot,
}
import /site/src/rules/fixtures { game_after, into_right_gutter }

with test_tabs

test "a strike is written at once, and is added up after two more balls" {
  tab = open_alley()
  bowl(tab)
  expect marks(tab, "you")[..2] == ["X", ""] and running_totals(tab, "you") == []
  expect marks(tab, "rival")[0] != "" and marks(tab, "rival")[1] == ""

  // This one clips the 10 pin alone.
  set_shot(tab, 1, 0, 12, 0)
  bowl(tab)
  bowl_gutter_ball(tab)
  expect marks(tab, "you")[..3] == ["X", "1–", ""]
  expect running_totals(tab, "you") == [11, 12] and tab.texts(css(".total.by-you")) == ["12"]
  expect tab.count(css("td:nth-child(4) .current.by-you")) == 1 and tab.count(css(".current")) == 1
}

test "the card doesn't give a ball away before its pins have fallen" {
  tab = open_alley()
  tab.click("Bowl")
  wait(2s)
  expect marks(tab, "you")[0] == ""
  expect becomes_true(5s, () => marks(tab, "you")[0] == "X")
}

test "a strike in the tenth earns two more balls, and then the rival finishes" {
  tab = open_saved(game_after(:house, 1, List.filled(36, into_right_gutter)), :rex)
  set_shot(tab, 20, 220, 17, -325)
  bowl(tab)
  expect marks(tab, "you")[9] == "X" and marks(tab, "rival")[9] == ""
  set_shot(tab, 1, 0, 12, 0)
  bowl(tab)
  expect running_totals(tab, "you").size == 9 and marks(tab, "rival")[9] == ""
  bowl_gutter_ball(tab)
  expect marks(tab, "you")[9] == "X1–" and running_totals(tab, "you")[9] == 11
  expect running_totals(tab, "rival").size == 10 and tab.is_visible("Play again")
}
