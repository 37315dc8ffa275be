// Where the balls have been, which is all that a watchful bowler knows about the oil.
import ./ball { Run }
import ./game { Bowler, Delivery, Game }
import ./lane { Board }
import ./shot { Shot }
import ./vector { Vector }

// A place for every tick would look no smoother, and a whole game's are painted at each drag.
const ticks_a_place = 6

// `boards` has the board that the ball was on at each foot, up to the pins or the gutter.
// `places` is the same path as a line to draw.
pub data Track { bowler: Bowler, boards: List<Board>, places: List<Vector> }

// A ball's path isn't kept, so it's rolled again on the oil that it found.
fn Track.of(delivery: Delivery) -> Track {
  run = Run.of(delivery.shot, delivery.oil)
  path = run.path()
  places = path.chunks(ticks_a_place).map(stretch => stretch[0]) + [path[path.size - 1]]
  Track { bowler: delivery.bowler, boards: run.track(), places }
}

// A track for each ball, in the order that they were bowled.
pub fn all_in(game: Game) -> List<Track> {
  claim result.size == game.deliveries.size
  claim every number, ball in game.deliveries {
    result[number].bowler == ball.bowler
      and result[number].boards == Run.of(ball.shot, ball.oil).track()
  }

  game.deliveries.map(it => Track.of(it))
}

test "a track is where its ball went as it was bowled" (shots: [Shot; 6]) {
  var game = Game(:house, 1), runs = List<Run>()
  for shot in shots { runs.push(game.bowl(shot).run) }
  expect all_in(game).map(it => it.boards) == runs.map(run => run.track())
  for number, track in all_in(game) {
    expect track.places.all(place => place.x.is_near(runs[number].x_at(place.y), 0.001))
    [first, ..] = track.places else panic("a track has no places")
    (before, last) = (track.places[..track.places.size - 2], track.places[track.places.size - 1])
    expect first.y == 0.0 and before.all(place => place.x.abs() <= lane.half_width)
    expect last.x.abs() > lane.half_width or lane.head_pin_y - 4.0 < last.y <= lane.head_pin_y
  }
}
