// The four things that the player chooses, and the buttons beneath them.
import /site/src/aiming { set_line }
import /site/src/dragging { Drag }
import /site/src/memory
import /site/src/projector
import /site/src/rules/game { Bowler }
import /site/src/rules/lane
import /site/src/rules/shot { Shot }
import /site/src/rules/words
import /site/src/session

live heading = match projector.playing?.delivery.bowler else session.game.turn() {
  some(:rival) => "{session.rival.label} is bowling"
  _ if session.is_busy => "Your ball"
  _ if session.is_spare => "Pick up the {words.pins(session.game.side(:you).standing)}"
  _ => "Your strike line"
}

pub view Controls() {
  // The sliders show whichever ball is on the lane, so the player can learn from the rival's.
  live shown = projector.playing?.delivery.shot else aiming.line

  // The sliders share it, so that two fingers that scroll put back the line that the first found.
  var drag: Drag? = none

  <section
    class="controls"
    aria-label="Shot"
    on.pointerdown={dragging.start_on_slider(edit @drag, event)}
    on.pointerup={dragging.end(edit @drag, event, is_canceled: false)}
    on.pointercancel={dragging.end(edit @drag, event, is_canceled: true)}
  >
    <h2>{@heading}</h2>
    // Boards are counted from the right, so this slider runs the same way.
    <Slider
      label="Board"
      reading="{@shown.board}"
      id="board"
      dir="rtl"
      range={(1, lane.boards, 1)}
      amount={@shown.board}
      on.move={set_line(Shot { ..aiming.line, board: value })}
    />
    <Slider
      label="Angle"
      reading={words.angle(@shown.angle)}
      range={(-shot.widest_angle, shot.widest_angle, shot.angle_step)}
      amount={@shown.angle}
      on.move={set_line(Shot { ..aiming.line, angle: value })}
    />
    <Slider
      label="Speed"
      reading="{@shown.speed} mph"
      range={(shot.slowest, shot.fastest, 1)}
      amount={@shown.speed}
      on.move={set_line(Shot { ..aiming.line, speed: value })}
    />
    <Slider
      label="Spin"
      reading={words.spin(@shown.spin)}
      range={(-shot.most_spin, shot.most_spin, shot.spin_step)}
      amount={@shown.spin}
      on.move={set_line(Shot { ..aiming.line, spin: value })}
    />
    <div class="buttons">
      <button
        aria-pressed={memory.shows_tracks}
        on.click={memory.set_shows_tracks(not memory.shows_tracks)}
      >
        "Tracks"
      </button>
      <button disabled={not session.can_bowl_at_ten} on.click={aiming.take_fresh_line()}>
        "Fresh line"
      </button>
      <button
        id="bowl"
        class="primary bowl"
        disabled={not session.can_bowl}
        on.click={session.bowl()}
      >
        "Bowl"
      </button>
    </div>
  </section>
}

// `range` has the least, the most and the step.
view Slider(label: Str, reading: Str, range: (Int, Int, Int), amount: Int, on.move: Int, ...input) {
  // A slanting touch can go on moving the slider after the browser has taken it for a scroll.
  var is_scrolling = false

  <div class="slider">
    <span aria-hidden="true">{label}</span>
    <b aria-hidden="true">{reading}</b>
    <input
      type="range"
      aria-label={label}
      aria-valuetext={reading}
      min={range.0}
      max={range.1}
      step={range.2}
      value={amount}
      disabled={not session.can_bowl}
      on.input={if not @is_scrolling { on.move(value) }}
      on.pointercancel={@is_scrolling = event.touch or event.pen}
      on.touchend={@is_scrolling = false}
      on.touchcancel={@is_scrolling = false}
      ...
    />
  </div>
}
