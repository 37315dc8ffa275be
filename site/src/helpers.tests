import json
import test_tabs { BrowserTab, becomes_true, css, open_blank_tab, open_tab, role }
import ./memory { Memory }
import ./rules/fixtures { game_after, into_right_gutter }
import ./rules/game { Game }
import ./rules/rival { Rival }
import ./rules/saved { SavedGame }
import ./rules/shot { Shot }

// Every frame is really painted, so the tests ask for few of them.
pub fn open_alley() -> BrowserTab {
  tab = open_tab("/")
  tab.set_frame_rate(4)
  tab
}

pub const storage_key = "the-lane-is-changing"

pub fn open_saved(
  game: Game,
  rival: Rival,
  best_score: Int? = none,
  browser: Str = "tab",
  has_touch_screen: Bool = false,
) -> BrowserTab {
  text = json.encode(Memory { game: SavedGame.of(game, rival), best_score })
  open_stored(text, browser: browser, has_touch_screen: has_touch_screen)
}

pub fn open_stored(text: Str, browser: Str = "tab", has_touch_screen: Bool = false) -> BrowserTab {
  tab = open_blank_tab(browser: browser)
  if has_touch_screen { tab.add_touch_screen() }
  tab.store(:local, storage_key, text)
  tab.visit("/")
  tab.set_frame_rate(4)
  tab
}

// A whole game, as the page saves it today. A change to the physics or the format that stops it
// coming back would also end the game that any player has saved.
pub const finished_save: Str = embed "finished_save.json"

// The kept game, which Vera wins 234 to 149 on Short, cut to its first balls. It has 33 in all.
pub fn kept_game(balls: Size) -> Game {
  saved = json.try_decode<Memory>(finished_save)?.game else panic("the kept save has no game")
  game_after(saved.pattern, saved.seed, saved.shots[..balls])
}

pub fn open_kept(balls: Size) -> BrowserTab { open_saved(kept_game(balls), :vera) }

pub fn open_kept_on_touch_screen(balls: Size, width: Int, height: Int) -> BrowserTab {
  tab = open_saved(kept_game(balls), :vera, has_touch_screen: true)
  tab.resize(width, height)
  tab
}

pub fn stored_game(tab: BrowserTab) -> SavedGame? {
  json.decode<Memory>(try tab.stored(:local, storage_key)).game
}

pub const lost_game_notice = "Your last game couldn't be brought back, so this is a new one."

pub fn says_game_was_lost(tab: BrowserTab) -> Bool { tab.is_visible(lost_game_notice) }

pub fn set_shot(tab: BrowserTab, board: Int, angle: Int, speed: Int, spin: Int) {
  for (label, amount) in [("Board", board), ("Angle", angle), ("Speed", speed), ("Spin", spin)] {
    tab.type(label, "{amount}")
  }
}

pub fn set_line(tab: BrowserTab, line: Shot) {
  set_shot(tab, line.board, line.angle, line.speed, line.spin)
}

pub fn readings(tab: BrowserTab) -> List<Text> { tab.texts(css(".slider b")) }

pub fn shown_traffic(tab: BrowserTab) -> Text { tab.texts(css(".traffic")).join("") }

pub fn are_tracks_on(tab: BrowserTab) -> Bool { tab.attribute("Tracks", "aria-pressed") == "true" }

// Bowls, and jumps to the player's next ball.
pub fn bowl(tab: BrowserTab) {
  tab.click("Bowl")
  tab.click("Skip")
  expect becomes_true(2s, () => not tab.is_visible("Skip"))
}

pub fn bowl_gutter_ball(tab: BrowserTab) {
  set_line(tab, into_right_gutter)
  bowl(tab)
}

// The marks in each of a bowler's ten frames, where `bowler` is "you" or "rival".
pub fn marks(tab: BrowserTab, bowler: Str) -> List<Text> {
  tab.texts(css(".frame.by-{bowler} .marks")).map(text => text.replace(" ", ""))
}

pub fn running_totals(tab: BrowserTab, bowler: Str) -> List<Int> {
  tab.texts(css(".frame.by-{bowler} .running")).filter_map(text => text.to_int())
}

pub const no_board = "No board reaches the pocket with this speed and spin."

pub fn press_with_no_board(tab: BrowserTab) {
  tab.type("Speed", "12")
  tab.type("Spin", "-500")
  expect not tab.is_visible(no_board)
  tab.press("f")
  expect tab.texts(role(:status)).has(no_board)
}
