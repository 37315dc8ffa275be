// Checks the angle that Fresh line takes against all 401 on the slider, for every pattern, board,
// speed and spin. Run it after any change to the ball, the patterns or the aim, by
// `stet build slow/angles.stet && tmp/angles`.
import parallel
import /site/src/rules/aim
import /site/src/rules/lane
import /site/src/rules/pattern { Pattern }
import /site/src/rules/shot { Shot }
import /site/src/rules/trials
import /site/src/rules/words

fn every_stance() -> List<Shot> {
  var stances = List<Shot>()
  for board in 1..=lane.boards {
    for speed in shot.slowest..=shot.fastest {
      for spin in -shot.most_spin..=shot.most_spin by shot.spin_step {
        stances.push(Shot { board, angle: 0, speed, spin })
      }
    }
  }

  stances
}

fn main() -> u8 {
  var faults = 0
  for pattern in Pattern.all {
    (fresh, stances) = (pattern.fresh(), every_stance())
    wrong = parallel.filter(
      stances,
      it => aim.refined_at_pocket(it, fresh) != trials.best_of_every_angle(it, fresh),
    )
    Console.print("{pattern.label}, aimed at the wrong angle: {wrong.size} of {stances.size}")
    for stance in wrong { Console.print("  {words.shot_line(stance)}") }
    faults += wrong.size
  }

  if faults == 0 { 0 } else { 1 }
}
