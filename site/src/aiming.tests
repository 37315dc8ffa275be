import test_tabs { becomes_true, css }
import ./helpers {
  bowl, marks, no_board, open_alley, open_kept, press_with_no_board, readings, set_shot,
  shown_traffic, storage_key,
}

with test_tabs

test "a spare has a line of its own, and the strike line comes back for the next rack" {
  tab = open_alley()
  set_shot(tab, 2, 0, 15, 0)
  bowl(tab)
  expect tab.is_visible("Pick up the 1-2-3-4-5-6-7-8-9")
  expect readings(tab) == ["20", "Straight", "18 mph", "None"]
  tab.type("Angle", "400")
  bowl(tab)
  expect readings(tab) == ["2", "Straight", "15 mph", "None"]
}

test "a new game starts both of the player's lines afresh" {
  tab = open_kept(8)
  expect tab.is_visible("Pick up the 3-6-7")
  set_shot(tab, 30, 100, 20, -100)
  for button in ["New game", "Oil the lane"] { tab.click(button) }
  expect readings(tab) == ["17", "2.36° right", "17 mph", "325 rpm left"]
  set_shot(tab, 1, 0, 12, 0)
  bowl(tab)
  expect tab.has_text(css(".controls h2"), "Pick up the")
  expect readings(tab) == ["20", "Straight", "18 mph", "None"]
}

test "Fresh line leaves the opening line alone, and says when no board will do" {
  tab = open_alley()
  tab.click("Fresh line")
  expect readings(tab) == ["20", "2.20° right", "17 mph", "325 rpm left"]
  press_with_no_board(tab)
  expect readings(tab) == ["20", "2.20° right", "12 mph", "500 rpm left"]
  tab.type("Speed", "17")
  expect not tab.is_visible(no_board)
  tab.type("Speed", "12")
  expect not tab.is_visible(no_board)
}

test "the words that no board will do stay until the line changes or the game moves on" {
  tab = open_alley()
  press_with_no_board(tab)

  // The speed and the spin are at their limits, so S and Q change nothing.
  for key in ["s", "q", "t", "f"] { tab.press(key) }
  expect tab.is_visible(no_board)
  match each("board", "angle", "bowl", "new game", "other tab") {
    "board" => tab.press_in("Board", "left")
    "angle" => tab.press("a")
    "bowl" => tab.click("Bowl")
    "new game" => for button in ["New game", "Oil the lane"] { tab.click(button) }
    else => {
      bowl(open_alley())
      expect becomes_true(2s, () => marks(tab, "you")[0] == "X")
    }
  }

  expect not tab.is_visible(no_board)
}

test "Fresh line does nothing at a spare, or while a ball rolls" {
  tab = open_alley()
  set_shot(tab, 5, 0, 18, 0)
  tab.click("Bowl")
  expect tab.is_disabled("Fresh line")
  tab.press("f")
  tab.click("Skip")
  expect becomes_true(2s, () => tab.is_enabled("Bowl"))
  expect tab.is_disabled("Fresh line")
  tab.press("f")
  expect readings(tab) == ["20", "Straight", "18 mph", "None"] and not tab.is_visible(no_board)
  bowl(tab)
  expect tab.is_enabled("Fresh line") and readings(tab) == ["5", "Straight", "18 mph", "None"]
}

test "Fresh line works for a second ball if all ten pins stand" {
  tab = open_alley()
  set_shot(tab, 10, 400, 18, 0)
  bowl(tab)
  expect marks(tab, "you")[0] == "–"
  tab.click("Fresh line")
  expect tab.texts(css("figcaption b")) == ["board 17.7"] and shown_traffic(tab) == "Traffic: 0.0"
}

test "Fresh line takes the nearest of the least used boards, and the lower of two as near" {
  (board, mph, rpm, expected) = each(
    (17, 17, -325, "11, 1.90° right, 17 mph, 325 rpm left"),
    (18, 17, -325, "24, 2.88° right, 17 mph, 325 rpm left"),
    (14, 19, -350, "8, 1.32° right, 19 mph, 350 rpm left"),
  )

  tab = open_kept(2)
  expect readings(tab) == ["17", "2.36° right", "17 mph", "325 rpm left"]
  set_shot(tab, board, 236, mph, rpm)
  tab.click("Fresh line")
  expect readings(tab).join(", ") == expected and shown_traffic(tab) == "Traffic: 0.0"
}

test "Fresh line takes the nearest angle for a hook that the quickest search aims less well" {
  tab = open_alley()
  set_shot(tab, 33, 220, 22, 400)
  tab.press("f")
  expect readings(tab) == ["33", "0.98° left", "22 mph", "400 rpm right"]
  expect tab.texts(css("figcaption b")) == ["board 22.3"] and shown_traffic(tab) == "Traffic: 0.0"
}

test "Fresh line goes by traffic as it's shown, and a second press changes nothing" {
  tab = open_kept(15)
  for _ in 0..2 {
    tab.press("f")
    expect readings(tab)[..2] == ["11", "1.90° right"] and shown_traffic(tab) == "Traffic: 0.0"
  }
}

test "Fresh line changes neither the card nor the save, and its line strikes" {
  tab = open_kept(18)
  (card, stored) = (tab.texts(css(".scoreboard td")), tab.stored(:local, storage_key))
  tab.click("Fresh line")
  expect readings(tab)[..2] == ["10", "1.84° right"] and tab.is_enabled("Bowl")
  expect tab.texts(css(".scoreboard td")) == card and tab.stored(:local, storage_key) == stored
  bowl(tab)
  expect tab.texts(css(".coach > *"))[..3]
    == ["Frame 7: Strike", "Held its line", "It reached board 17.5."]
}
