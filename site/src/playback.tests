import ./rules/fixtures { into_right_gutter }
import ./rules/game { Game }
import ./rules/pattern { Pattern }
import ./rules/shot { Shot }

fn first_ball(shot: Shot) -> Playback {
  var game = Game(:house, 1)
  film = game.bowl(shot)
  Playback { number: 0, delivery: game.deliveries[0], film, dots: [] }
}

test "the film runs without a gap, and ends on the pins that were scored" (shot: Shot) {
  shown = first_ball(shot)
  var tick = 0
  for stretch in shown.stretches() {
    expect stretch.from == tick and stretch.to >= tick
    tick = stretch.to
  }

  expect shown.scene_at(0).pins == shown.delivery.rack
  upright = shown.scene_at(tick).pins.filter(it => it.tilt == 0.0)
  expect upright.map(it => it.number) == shown.delivery.left
}

test "a ball rumbles down the lane, and only the pins that it hits clatter" {
  strike = first_ball(Pattern.house.opening_line)
  on_the_way = strike.noises(0, strike.arrival())
  expect on_the_way.rumble > 0.0 and on_the_way.clatter == 0.0
  expect strike.noises(strike.arrival(), strike.end()) == Noises { rumble: 0.0, clatter: 1.0 }

  miss = first_ball(into_right_gutter)
  expect miss.noises(0, miss.end()).clatter == 0.0
}

test "the trail runs from the foul line to the ball" {
  scene = first_ball(Shot { board: 20, angle: 0, speed: 18, spin: 0 }).scene_at(60)
  expect scene.trail.size == 60 and scene.trail[0] == Vector {}

  // Half a second at 18 mph is 158 inches, less a little for friction.
  expect 153.0 < scene.trail[59].y < (scene.ball?.position.y else 0.0) < 158.4
}
