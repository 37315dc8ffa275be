// The pins from above, with the place where the dots meet them.
import /site/src/aiming
import /site/src/rules/ball
import /site/src/rules/lane
import /site/src/rules/pin
import /site/src/rules/words
import /site/src/session

// The map shows the lane from here to the pit, and its own y runs the other way.
const near_y = 700.0

fn down(y: F64) -> F64 { lane.pit_y - y }

pub view DeckMap() {
  live standing = session.game.side(:you).standing
  live front_y = pin.spot(@standing.min() else 1).y
  live dots = aiming.dots

  // The ball is drawn about where it would first touch a pin.
  live ball_y = @front_y - 6.0

  <figure>
    <svg viewBox="-24 -1 48 57" role="img" aria-label="Standing: {words.pins(@standing)}">
      <rect class="deck" x={-lane.half_width} width={2.0 * lane.half_width} height={down(near_y)}/>
      <line
        x1={@dots.x_at(near_y)}
        y1={down(near_y)}
        x2={@dots.x_at(lane.pit_y)}
        y2={down(lane.pit_y)}
      />
      for number in pin.all {
        spot = pin.spot(number)
        <g class.standing={@standing.has(number)}>
          <circle cx={spot.x} cy={down(spot.y)} r={pin.radius}/>
          <text x={spot.x} y={down(spot.y) + 1.15}>"{number}"</text>
        </g>
      }
      <circle class="ball" cx={@dots.x_at(@ball_y)} cy={down(@ball_y)} r={ball.radius}/>
    </svg>
    <figcaption>"On fresh oil: " <b>{words.entry(@dots.entry_board())}</b></figcaption>
  </figure>
}
