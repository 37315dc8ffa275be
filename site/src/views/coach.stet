// What the player's last strike ball did, which is their only clue to the oil during a game.
import /site/src/aiming
import /site/src/rules/coaching
import /site/src/rules/drift { Drift }
import /site/src/rules/game { Delivery }
import /site/src/rules/shot { Shot }
import /site/src/rules/words
import /site/src/session

pub view Coach() {
  <section class="coach" aria-label="Coach">
    if session.game.latest_strike_ball(:you) is some(number) {
      <LastBall delivery={session.game.deliveries[number]} drift={Drift.of(session.game, number)}/>
    } else {
      <h2>"The opening line works. For now."</h2>
      <p>
        "Every ball moves the lane's invisible oil. The dots show where a shot would go on "
        <em>"fresh"</em>
        " oil, so watch how far yours strays from them."
      </p>
      <p>"Drag the ball to move it, and drag down the lane to aim."</p>
    }
  </section>
}

view LastBall(delivery: Delivery, drift: Drift) {
  advice = coaching.advice_after(delivery.shot, drift.tenths(), session.fresh_oil)

  <small>"Frame {delivery.frame + 1}: {words.outcome_and_leave(delivery)}"</small>
  <h2 class.drifted={drift.is_noticeable()}>{words.verdict(drift)}</h2>
  <p>{words.observation(drift)}</p>
  <p class="advice">{words.advice(advice, delivery.shot)}</p>
  if advice.calls_for_a_move() { <WhereToMove bowled={delivery.shot}/> }
}

// It follows the controls, so it's a view of its own, and a drag doesn't work out the advice again.
view WhereToMove(bowled: Shot) {
  line = aiming.least_used_line else return
  move = coaching.move_from(bowled, line, session.game.pattern, session.tracks)

  <p class="advice">{words.where_to_move(move)}</p>
}
