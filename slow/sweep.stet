// Looks for a line that beats the oil, on every pattern. Run it after any change to the ball, the
// pins, the oil or Rex, by `stet build slow/sweep.stet && tmp/sweep`.
import parallel
import /site/src/rules/ball { Run }
import /site/src/rules/lane
import /site/src/rules/pattern { Pattern }
import /site/src/rules/shot { Shot }
import /site/src/rules/trials
import /site/src/rules/words

const every_board: List<Int> = List.filled_by(lane.boards, at => at + 1)

const every_speed: List<Int> =
  List.filled_by(shot.fastest - shot.slowest + 1, at => shot.slowest + at)

const hook_boards: List<Int> = [2, 8, 14, 20, 26, 32, 38]
const hook_speeds: List<Int> = [12, 15, 18, 20, 22]
const hook_spins: List<Int> = [25, 75, 125, 175, 225, 275, 325, 375, 425, 500]

// Rex's smears cancel much of the drift of these fast, hard hooks to the left, so they come nearest
// to lasting all game, and get a finer grid.
const close_boards: List<Int> = [10, 11, 12, 13, 14, 15, 16, 17, 18]
const close_speeds: List<Int> = [19, 20, 21, 22]
const close_spins: List<Int> = [-400, -425, -450, -475, -500]

// The lines that reach the head pin on fresh oil, at every `step` hundredths of a degree.
fn lines(pattern: Pattern, boards: [Int], speeds: [Int], spins: [Int], step: Int) -> List<Shot> {
  fresh = pattern.fresh()
  var found = List<Shot>()
  for board in boards {
    for speed in speeds {
      for spin in spins {
        for angle in -shot.widest_angle..=shot.widest_angle by step {
          line = Shot { board, angle, speed, spin }
          reached = Run.of(line, fresh).entry_board() else continue
          if 13.0 <= reached <= 27.0 { found.push(line) }
        }
      }
    }
  }

  found
}

// Prints the lines at fault, and returns how many there are.
fn report(title: Str, tried: [Shot], at_fault: [Shot]) -> Int {
  Console.print("{title}: {at_fault.size} of {tried.size}")
  for line in at_fault { Console.print("  {words.shot_line(line)}") }
  at_fault.size
}

fn main() -> u8 {
  var faults = 0
  for pattern in Pattern.all {
    fresh = pattern.fresh()
    straight = lines(pattern, every_board, every_speed, [0], shot.angle_step)
    too_good = parallel.filter(straight, line => trials.strikes_over_a_third(line, fresh))
    faults += report("{pattern.label}, straight lines that strike too often", straight, too_good)

    hooks = lines(pattern, hook_boards, hook_speeds, hook_spins.flat_map(rpm => [-rpm, rpm]), 4)
      + lines(pattern, close_boards, close_speeds, close_spins, shot.angle_step)
    lasting = parallel.filter(hooks, line => trials.keeps_winning(pattern, line))
    faults += report("{pattern.label}, hooks that keep winning", hooks, lasting)
  }

  if faults == 0 { 0 } else { 1 }
}
