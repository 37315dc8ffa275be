// Several tabs that share the one game.
import test_tabs { BrowserTab, becomes_true, wait }
import ./helpers { bowl, marks, open_alley, open_saved, readings, set_shot, stored_game }
import ./rules/fixtures { one_pin_a_frame }

with test_tabs

test "when two tabs bowl at once, the first ball counts and both show it" {
  set_time_limit(120s)
  (first, second) = (open_saved(one_pin_a_frame(1), :dot), open_alley())
  set_shot(first, 1, 400, 22, 0)
  set_shot(second, 20, 0, 18, 0)
  first.click("Bowl")
  second.click("Bowl")
  expect becomes_true(30s, () => first.is_enabled("Bowl") and second.is_enabled("Bowl"))
  expect marks(first, "you")[0] == "1–" and marks(first, "rival")[0] != ""
  expect second.screen() == first.screen()
  first.reload()
  expect second.screen() == first.screen()
}

test "an idle tab follows the game that's played in another, and a new game too" {
  set_time_limit(120s)
  (idle, tab) = (open_alley(), open_alley())
  set_shot(tab, 1, 0, 12, 0)
  for _ in 0..2 {
    bowl(tab)
    expect becomes_true(2s, () => idle.screen() == tab.screen())
  }

  tab.click("New game")
  tab.click("Vera")
  tab.click("Long")
  tab.click("Oil the lane")
  expect becomes_true(2s, () => idle.screen() == tab.screen())
}

test "muting in another tab leaves this one's line alone" {
  (tab, other) = (open_saved(one_pin_a_frame(4), :dot), open_alley())
  set_shot(tab, 12, 100, 20, -400)
  other.click("Mute")
  expect becomes_true(2s, () => tab.is_visible("Unmute"))
  expect readings(tab) == ["12", "1.00° right", "20 mph", "400 rpm left"]
}

test "a tab that was left in the middle of a ball doesn't undo the game when it's next shown" {
  set_time_limit(120s)
  forgotten = open_saved(one_pin_a_frame(5), :dot)
  forgotten.click("Bowl")
  wait(1s)
  forgotten.hide()

  tab = open_alley()
  expect becomes_true(20s, () => tab.is_enabled("Bowl"))
  for _ in 0..4 { bowl(tab) }
  (saved, cards) = (stored_game(tab), marks(tab, "you") + marks(tab, "rival"))
  tab.close()

  forgotten.show()
  expect becomes_true(20s, () => forgotten.is_enabled("Bowl"))
  expect stored_game(forgotten) == saved
  expect marks(forgotten, "you") + marks(forgotten, "rival") == cards
}

// What a player does in a tab before going to the other one.
type Visit = bowl_twice | bowl_and_leave | glance | watch | reload | new_game

fn pay(visit: Visit, tab: BrowserTab) {
  match visit {
    :bowl_twice => for _ in 0..2 {
      if tab.is_visible("Skip") { tab.click("Skip") }
      expect becomes_true(2s, () => tab.is_enabled("Bowl"))
      tab.click("Bowl")
    }
    :bowl_and_leave => if tab.is_enabled("Bowl") { tab.click("Bowl") }
    :glance => wait(1s)
    :watch => expect becomes_true(30s, () => tab.is_enabled("Bowl"))
    :reload => tab.reload()
    :new_game => {
      tab.click("New game")
      tab.click("Oil the lane")
    }
  }
}

test "whatever is done in two tabs, only New game takes a ball out of the save" {
  set_time_limit(120s)
  (first, second) = (Visit.all[each(0..Visit.all.size)], Visit.all[each(0..Visit.all.size)])
  tabs = [open_saved(one_pin_a_frame(5), :dot), open_alley()]
  for tab in tabs { tab.hide() }
  for at, visit in [first, second, :bowl_twice] {
    tab = tabs[at % 2]
    before = stored_game(tab) else panic("nothing is saved")
    tab.show()
    pay(visit, tab)
    tab.hide()
    after = stored_game(tab) else panic("the save has gone")
    if visit == :new_game { continue }
    expect after.seed == before.seed and after.shots.starts_with(before.shots)
    if visit == :bowl_twice { expect after.shots.size > before.shots.size }
  }
}
