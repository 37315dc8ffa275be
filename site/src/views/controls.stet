// The four things that the player chooses, and the buttons beneath them.
import /site/src/aiming { set_line }
import /site/src/memory
import /site/src/projector
import /site/src/rules/game { Bowler }
import /site/src/rules/lane
import /site/src/rules/shot { Shot }
import /site/src/rules/words
import /site/src/scrolling { Touches }
import /site/src/session

live heading = match projector.playing?.delivery.bowler else session.game.turn() {
  some(:rival) => "{session.rival.label} is bowling"
  _ if session.is_busy => "Your ball"
  _ if session.is_spare => "Pick up the {words.pins(session.game.side(:you).standing)}"
  _ => "Your strike line"
}

pub view Controls() {
  // The sliders show whichever ball is on the lane, so the player can learn from the rival's.
  live shown = projector.playing?.delivery.shot else aiming.line

  var touches = Touches()

  <section
    class="controls"
    aria-label="Shot"
    on.pointerdown={@touches.start(event)}
    on.pointerup={@touches.end(event, is_canceled: false)}
    on.pointercancel={@touches.end(event, is_canceled: true)}
  >
    <h2>{@heading}</h2>
    // Boards are counted from the right, so this slider runs the same way.
    <Slider
      label="Board"
      reading="{@shown.board}"
      id="board"
      dir="rtl"
      range={(1, lane.boards, 1)}
      amount={@shown.board}
      touches={edit @touches}
      on.move={set_line(Shot { ..aiming.line, board: value })}
    />
    <Slider
      label="Angle"
      reading={words.angle(@shown.angle)}
      range={(-shot.widest_angle, shot.widest_angle, shot.angle_step)}
      amount={@shown.angle}
      touches={edit @touches}
      on.move={set_line(Shot { ..aiming.line, angle: value })}
    />
    <Slider
      label="Speed"
      reading="{@shown.speed} mph"
      range={(shot.slowest, shot.fastest, 1)}
      amount={@shown.speed}
      touches={edit @touches}
      on.move={set_line(Shot { ..aiming.line, speed: value })}
    />
    <Slider
      label="Spin"
      reading={words.spin(@shown.spin)}
      range={(-shot.most_spin, shot.most_spin, shot.spin_step)}
      amount={@shown.spin}
      touches={edit @touches}
      on.move={set_line(Shot { ..aiming.line, spin: value })}
    />
    <div class="buttons">
      <button
        aria-pressed={memory.shows_tracks}
        on.click={memory.set_shows_tracks(not memory.shows_tracks)}
      >
        "Tracks"
      </button>
      <button disabled={not session.can_bowl_at_ten} on.click={aiming.take_fresh_line()}>
        "Fresh line"
      </button>
      <button
        id="bowl"
        class="primary bowl"
        disabled={not session.can_bowl}
        on.click={session.bowl()}
      >
        "Bowl"
      </button>
    </div>
  </section>
}

// `range` has the least, the most and the step.
view Slider(
  label: Str,
  reading: Str,
  range: (Int, Int, Int),
  amount: Int,
  edit touches: Touches,
  on.move: Int,
  ...input,
) {
  <div class="slider">
    <span aria-hidden="true">{label}</span>
    <b aria-hidden="true">{reading}</b>
    <input
      type="range"
      aria-label={label}
      aria-valuetext={reading}
      min={range.0}
      max={range.1}
      step={range.2}
      value={amount}
      disabled={not session.can_bowl}
      on.input={if @touches.may_move(label) { on.move(value) }}
      on.pointercancel={@touches.cancel_on(label, event)}
      on.touchend={@touches.lift_from(label)}
      on.touchcancel={@touches.lift_from(label)}
      ...
    />
  </div>
}
