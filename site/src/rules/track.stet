// Where the balls have been, which is all that a watchful bowler knows about the oil.
import ./ball { Run }
import ./game { Bowler, Delivery, Game }
import ./lane { Board }
import ./shot { Shot }

// `boards` has the board that the ball was on at each foot, up to the pins or the gutter.
pub data Track { bowler: Bowler, boards: List<Board> }

// A ball's path isn't kept, so it's rolled again on the oil that it found.
fn Track.of(delivery: Delivery) -> Track {
  run = Run.of(delivery.shot, delivery.oil)
  Track { bowler: delivery.bowler, boards: run.track() }
}

// A track for each ball, in the order that they were bowled.
pub fn all_in(game: Game) -> List<Track> {
  claim result.size == game.deliveries.size
  claim every number, ball in game.deliveries {
    result[number].bowler == ball.bowler
      and result[number].boards == Run.of(ball.shot, ball.oil).track()
  }

  game.deliveries.map(it => Track.of(it))
}

test "a track is where its ball went as it was bowled" (shots: [Shot; 6]) {
  var game = Game(:house, 1), runs = List<Run>()
  for shot in shots { runs.push(game.bowl(shot).run) }
  expect all_in(game).map(it => it.boards) == runs.map(run => run.track())
}
