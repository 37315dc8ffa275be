// Each bowler's color, which style.css has too.
import /site/src/rules/game { Bowler }

pub table hue(bowler: Bowler) -> Int {
  :you   => 186
  :rival => 345
}

pub fn of(bowler: Bowler, lightness: Int) -> Text { "hsl({hue(bowler)} 80% {lightness}%)" }
