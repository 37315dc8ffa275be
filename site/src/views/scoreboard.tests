import test_tabs { becomes_true, css, wait }
import /site/src/helpers { bowl, bowl_gutter_ball, marks, open_alley, running_totals, set_shot }

with test_tabs

test "a strike is written at once, and is added up after two more balls" {
  tab = open_alley()
  bowl(tab)
  expect marks(tab, "you")[..2] == ["X", ""] and running_totals(tab, "you") == []
  expect marks(tab, "rival")[0] != "" and marks(tab, "rival")[1] == ""

  // This one clips the 10 pin alone.
  set_shot(tab, 1, 0, 12, 0)
  bowl(tab)
  bowl_gutter_ball(tab)
  expect marks(tab, "you")[..3] == ["X", "1–", ""]
  expect running_totals(tab, "you") == [11, 12] and tab.texts(css(".total.by-you")) == ["12"]
  expect tab.count(css("td:nth-child(4) .current.by-you")) == 1 and tab.count(css(".current")) == 1
}

test "the card doesn't give a ball away before its pins have fallen" {
  tab = open_alley()
  tab.click("Bowl")
  wait(2s)
  expect marks(tab, "you")[0] == ""
  expect becomes_true(5s, () => marks(tab, "you")[0] == "X")
}
