import test_tabs { becomes_true, css, wait }
import ./helpers { marks, open_alley, open_saved, readings, set_shot, storage_key }

with test_tabs

const clips_the_ten = Shot { board: 1, angle: 0, speed: 12, spin: 0 }

fn one_pin_a_frame(balls: Size) -> SavedGame {
  SavedGame { pattern: :house, rival: :dot, seed: 7, shots: List.filled(balls, clips_the_ten) }
}

test "a reload keeps the scores, the pins and the strike line" {
  tab = open_alley()
  helpers.bowl(tab)
  set_shot(tab, 1, 0, 12, 0)
  helpers.bowl(tab)
  before = tab.screen()
  tab.reload()
  expect tab.screen() == before
  helpers.bowl(tab)
  expect readings(tab) == ["1", "Straight", "12 mph", "None"]
}

test "a reload doesn't take back a ball that's rolling" {
  tab = open_alley()
  set_shot(tab, 1, 400, 22, 0)
  tab.click("Bowl")
  wait(500ms)
  tab.reload()
  expect marks(tab, "you")[0] == "–" and tab.is_enabled("Bowl")
}

test "the rival carries on after a reload" {
  tab = open_saved(one_pin_a_frame(2))
  expect tab.is_visible("Dot is bowling")
  expect becomes_true(20s, () => tab.is_enabled("Bowl"))
  expect marks(tab, "rival")[0] != ""
}

test "a save that can't be read gives a new game" {
  tab = open_alley()
  tab.store(
    :local,
    storage_key,
    `{"game":{"pattern":"house","rival":"rex","seed":1,"shots":[{"board":99}]}}`,
  )
  tab.reload()
  expect marks(tab, "you")[0] == "" and tab.is_enabled("Bowl")
}

test "the game goes on when nothing can be saved" {
  tab = open_alley()
  tab.set_storage_full(true)
  helpers.bowl(tab)
  expect marks(tab, "you")[0] == "X"
}

test "two tabs that bowl at once each keep their own game, and the later ball's is saved" {
  set_time_limit(120s)
  (first, second) = (open_alley(), open_alley())
  set_shot(first, 1, 0, 12, 0)
  set_shot(second, 1, 400, 22, 0)
  first.click("Bowl")
  second.click("Bowl")
  expect becomes_true(20s, () => first.is_enabled("Bowl") and second.is_enabled("Bowl"))
  expect marks(first, "you")[0] == "1" and marks(second, "you")[0] == "–"
  first.reload()
  expect marks(first, "you")[0] == "–"
}

test "a new game in the middle of a ball leaves nothing of the old one" {
  tab = open_alley()
  tab.click("Bowl")
  wait(1s)
  tab.click("New game")
  expect tab.is_visible("This ends the game that you're playing.")
  tab.click("Vera")
  tab.click("Long")
  tab.click("Oil the lane")
  wait(10s)
  for _ in 0..2 {
    expect marks(tab, "you")[0] == "" and tab.texts(css(".name")) == ["You", "Vera"]
    expect readings(tab) == ["15", "1.14° right", "18 mph", "300 rpm left"]
    expect tab.is_enabled("Bowl")
    tab.reload()
  }
}

test "canceling a new game changes nothing" {
  tab = open_saved(one_pin_a_frame(4))
  tab.click("New game")
  tab.click("Vera")
  tab.click("Cancel")
  expect marks(tab, "you")[0] == "1–" and tab.texts(css(".name")) == ["You", "Dot"]
  tab.click("New game")
  expect tab.is_checked("Dot")
}

test "the best score only goes up, and outlasts the game" {
  (before, after) = each((4, "Your best: 10"), (150, "Your best: 150"))
  tab = open_saved(one_pin_a_frame(40), best_score: before)
  expect tab.is_visible("A tie, at 10 each") and tab.is_visible(after)
  tab.click("Play again")
  expect not tab.is_visible("This ends the game that you're playing.")
  tab.click("Oil the lane")
  expect tab.is_enabled("Bowl") and tab.is_visible(after)
}
