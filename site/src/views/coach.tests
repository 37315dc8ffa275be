import test_tabs { BrowserTab, becomes_true, css, role, wait }
import /site/src/helpers {
  bowl, bowl_gutter_ball, kept_game, marks, open_alley, open_kept, open_saved, readings, set_shot,
  shown_traffic, storage_key,
}
import /site/src/rules/fixtures { game_after }
import /site/src/rules/pattern { Pattern }
import /site/src/rules/trials

with test_tabs

const worn_out =
  "This line is worn out. Move to boards that no ball has used, and aim the dots at the pocket."

fn coach(tab: BrowserTab) -> List<Text> { tab.texts(css(".coach > *")) }

// Presses Fresh line, and gives the coach's sentence for what the controls then show.
fn named_by_pressing(tab: BrowserTab) -> Text {
  tab.click("Fresh line")
  (shown, traffic) = (readings(tab), shown_traffic(tab).replace("Traffic:", "traffic"))
  "Fresh line is board {shown[0]}, {shown[1].lower_ascii()}, with {traffic}."
}

test "the coach reports on the last strike ball, and not on a spare" {
  tab = open_alley()
  expect coach(tab)[0] == "The opening line works. For now."
  set_shot(tab, 1, 0, 12, 0)
  bowl(tab)
  bowl_gutter_ball(tab)
  expect coach(tab)[..3] == ["Frame 1: 1 pin", "Held its line", "It reached board 1.0."]
}

test "the coach tells a fast ball with a weak hook that it needs more spin" {
  tab = open_alley()
  set_shot(tab, 2, -32, 22, -200)
  bowl(tab)
  expect coach(tab)[3]
    == "The pins knock aside a ball with so little spin for its speed. A stronger hook strikes more often."
}

test "a line that's never changed drifts left, and the coach says to aim right" {
  set_time_limit(120s)
  tab = open_alley()
  while not tab.has_text(css(".coach"), "Frame 6") { bowl(tab) }
  [_, verdict, observation, advice] = coach(tab) else panic("the coach has another form")
  drifted = verdict.split(' ').list()[1].to_float() else panic("no figure")
  expect verdict.ends_with("boards left") and drifted > 3.0
  expect observation
    == "It reached board {(17.7 + drifted).to_fixed(1)}, where fresh oil would have taken it to board 17.7."
  expect advice.starts_with(
    "For a strike, aim the dots about {(drifted + 0.8).round().to_fixed(0)} boards right of the pocket"
  )

  while not tab.has_text(css(".coach"), "Frame 8") { bowl(tab) }
  expect coach(tab)[3] == worn_out
}

test "the coach doesn't send the dots off the lane once a line has dried out" {
  tab = open_saved(game_after(:house, 2, List.filled(28, Pattern.house.opening_line)), :rex)
  expect coach(tab)[1] == "Drifted 21.8 boards left"
  expect coach(tab)[3] == worn_out
}

test "the coach calls the opening line worn out once it drifts 8 boards on Long" {
  shots = trials.played(:long, Pattern.long.opening_line, 1).deliveries.map(it => it.shot)
  tab = open_saved(game_after(:long, 1, shots[..18]), :rex)
  expect coach(tab)[0].starts_with("Frame 7")
  expect coach(tab)[1..] == [
    "Drifted 7.8 boards left",
    "It reached board 25.5, where fresh oil would have taken it to board 17.7.",
    worn_out,
  ]
}

test "the coach names the line that Fresh line would set, as the controls move" {
  tab = open_kept(18)
  expect coach(tab)[3..] == [worn_out, "Fresh line is board 10, 1.84° right, with traffic 0.0."]
  for (board, speed, spin) in [(5, 20, 400), (39, 17, -325), (17, 14, -300)] {
    before = coach(tab)[4]
    set_shot(tab, board, 0, speed, spin)
    said = coach(tab)[4]
    expect said != before and said == named_by_pressing(tab)
  }
}

test "late in a game, the coach names a fresh line for a hook either way, and F sets it" {
  tab = open_kept(28)
  expect shown_traffic(tab) == "Traffic: 16.1" and coach(tab)[1] == "Drifted 9.9 boards left"
  expect coach(tab)[3..] == [worn_out, "Fresh line is board 10, 1.84° right, with traffic 0.0."]
  tab.type("Speed", "20")
  tab.type("Spin", "400")
  expect coach(tab)[3..] == [worn_out, "Fresh line is board 23, 1.94° left, with traffic 0.0."]
  tab.press("f")
  expect readings(tab) == ["23", "1.94° left", "20 mph", "400 rpm right"]
}

test "the coach names no line if no board will do, while a ball rolls, or at a spare" {
  tab = open_kept(18)
  set_shot(tab, 17, 236, 12, -500)
  expect coach(tab)[3..] == [worn_out]
  set_shot(tab, 17, 236, 17, -325)
  expect coach(tab).size == 5
  tab.click("Bowl")
  expect coach(tab)[3..] == [worn_out]
  tab.reload()
  expect tab.has_text(css(".controls h2"), "Pick up the") and coach(tab)[3..] == [worn_out]
}

test "the coach also names the fresh line when the player's can't be aimed far enough" {
  near_gutter = trials.aimed_at(17.7, Pattern.house.opening_line.nudged(board: -10), :house)
  whole = trials.played(:house, near_gutter, 1)
  shots = whole.deliveries.map(it => it.shot)
  next_rack = whole.deliveries.find_where(it => it.frame == 3) else panic("no such frame")
  tab = open_saved(game_after(:house, 1, shots[..next_rack]), :rex)
  said = coach(tab)
  expect said[3..] == [
    "This line can't be aimed far enough right to allow for the drift. Move to boards that no ball has used.",
    named_by_pressing(tab),
  ]
}

fn button(tab: BrowserTab) -> Text { tab.texts(css(".offer")).join("") }

fn line_of(tab: BrowserTab) -> Text { readings(tab).join(", ") }

fn expect_no_button(tab: BrowserTab) {
  set_shot(tab, 30, 0, 20, 0)
  tab.press("c")
  expect button(tab) == "" and line_of(tab) == "30, Straight, 20 mph, None"
}

test "there's no button on a first visit, for a small drift or at a spare" {
  expect_no_button(open_alley())
  for balls in [4, 5, 8] {
    expect_no_button(open_saved(kept_game(balls), :vera, browser: "after {balls}"))
  }
}

test "there's no button once the coach calls the line worn out" {
  tab = open_kept(18)
  expect coach(tab)[3] == worn_out
  expect_no_button(tab)
}

test "the button aims the dots where it says, and changes neither the card nor the save" {
  tab = open_kept(7)
  (card, stored) = (tab.texts(css(".scoreboard td")), tab.stored(:local, storage_key))
  said = coach(tab)
  expect said[1] == "Drifted 1.1 boards left"
  tab.click(role(:button, "Coach: aim 2 boards right"))
  expect line_of(tab) == "17, 2.54° right, 17 mph, 325 rpm left"
  expect tab.texts(css("figcaption b")) == ["board 15.6"]
  wait(10s)
  expect tab.is_enabled("Bowl") and coach(tab) == said
  expect tab.texts(css(".scoreboard td")) == card and tab.stored(:local, storage_key) == stored
}

test "C goes back to the last ball's line, and a second press changes nothing" {
  tab = open_kept(11)
  set_shot(tab, 30, 0, 20, 0)
  for _ in 0..2 {
    expect button(tab) == "Coach: aim 4 boards right"
    tab.press("c")
    expect line_of(tab) == "17, 2.72° right, 17 mph, 325 rpm left"
  }
}

test "the button outlasts a reload, and is gone while a ball rolls and in a new game" {
  tab = open_kept(11)
  tab.reload()
  expect button(tab) == "Coach: aim 4 boards right"
  for label in each(["Bowl"], ["New game", "Oil the lane"]) { tab.click(label) }
  line = line_of(tab)
  tab.press("c")
  expect button(tab) == "" and line_of(tab) == line
}

test "a hook to the right whose sum is just 1.2 is aimed 1 board left" {
  tab = open_kept(18)
  set_shot(tab, 20, -258, 17, 325)
  bowl(tab)
  expect coach(tab)[0] == "Frame 7: Strike"
  tab.click("Coach: aim 1 board left")
  expect line_of(tab) == "20, 2.66° left, 17 mph, 325 rpm right"
}

// The kept game, after one more frame that begins with a hook from board 17 at 17 mph.
fn open_after_hook(balls: Size, angle: Int, spin: Int) -> BrowserTab {
  tab = open_kept(balls)
  set_shot(tab, 17, angle, 17, spin)
  bowl(tab)
  expect tab.has_text(css(".controls h2"), "Pick up the") and button(tab) == ""
  bowl(tab)
  expect tab.is_enabled("Fresh line")
  tab
}

test "there's no button after a weak hook, or if no angle takes the dots there" {
  (balls, angle, spin, drifted) = each((11, 180, -250, "2.1"), (7, 252, -350, "3.9"))
  tab = open_after_hook(balls, angle, spin)
  expect coach(tab)[1] == "Drifted {drifted} boards left"
  expect_no_button(tab)
}

test "the button goes by the last ball at ten pins, and not by the spare that followed" {
  tab = open_after_hook(11, 200, -275)
  expect coach(tab)[1] == "Drifted 3.0 boards left"
  tab.click("Coach: aim 4 boards right")
  expect line_of(tab) == "17, 2.34° right, 17 mph, 275 rpm left"
}

test "the button is there for a second ball if all ten pins stand" {
  tab = open_kept(11)
  tab.type("Angle", "60")
  bowl(tab)
  expect coach(tab)[..2] == ["Frame 5: Miss", "Drifted 0.8 boards left"]
  tab.click("Coach: aim 2 boards right")
  expect line_of(tab) == "17, 2.54° right, 17 mph, 325 rpm left"
}

test "the button follows a frame that's bowled in another tab" {
  (tab, other) = (open_kept(7), open_alley())
  expect button(tab) == "Coach: aim 2 boards right"
  other.press("c")
  for _ in 0..2 { bowl(other) }
  expect becomes_true(2s, () => coach(tab)[1] == "Drifted 3.3 boards left")
  tab.click("Coach: aim 4 boards right")
  expect line_of(tab) == "17, 2.72° right, 17 mph, 325 rpm left"
}

const none_fresher = "No line to the pocket is fresher at this speed and spin. Change one of them, and press Fresh line."

test "the coach doesn't name the line that it says to leave, and follows the speed and spin" {
  set_time_limit(120s)
  tab = open_kept(0)
  for _ in 0..5 {
    set_shot(tab, 22, 368, 17, -475)
    bowl(tab)
    if tab.has_text(css(".controls h2"), "Pick up the") { bowl(tab) }
  }

  expect marks(tab, "you")[..6] == ["X", "X", "9–", "X", "8–", ""]
  expect shown_traffic(tab) == "Traffic: 7.0"
  leave = "This line can't be aimed far enough right to allow for the drift. Move to boards that no ball has used."
  expect coach(tab)[3..] == [leave, none_fresher]
  tab.click("Fresh line")
  expect line_of(tab) == "22, 3.68° right, 17 mph, 475 rpm left"

  tab.type("Spin", "-450")
  expect coach(tab)[3..] == [leave, "Fresh line is board 28, 4.00° right, with traffic 3.9."]
  tab.type("Spin", "-325")
  expect coach(tab)[3..] == [leave, "Fresh line is board 8, 1.68° right, with traffic 0.4."]
  tab.type("Spin", "-500")
  expect coach(tab)[3..] == [leave]
}
