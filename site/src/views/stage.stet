// The lane, and what's written over it.
import browser
import icons { Icon }
import /site/src/aiming
import /site/src/dragging { Drag }
import /site/src/draw/scene { Scene }
import /site/src/draw/sphere { Sphere }
import /site/src/draw/surface { Surface }
import /site/src/memory
import /site/src/playback
import /site/src/projector
import /site/src/rules/ball { Ball }
import /site/src/rules/drift { Drift }
import /site/src/rules/game { Bowler }
import /site/src/rules/words
import /site/src/session
import ./deck_map { DeckMap }
import ./shield

live dotted_line = playback.line_of(aiming.dots)

live scene = match projector.playing {
  some(shown) => shown.scene_at(projector.tick)
  none if session.game.turn() == Bowler.you => {
    Ball { position, roll, .. } = Ball.released(aiming.line)
    Scene {
      pins: session.game.rack(),
      ball: Sphere { bowler: :you, position, roll },
      dots: @dotted_line,
      is_aiming: true,
    }
  }
  none => Scene { pins: session.game.rack(), ball: none }
}

live zoom = projector.playing?.zoom_at(projector.tick) else projector.lingering_zoom

live tracks = if memory.shows_tracks { session.tracks } else { [] }

// What a screen reader says for the picture.
live description = if @tracks.is_empty() {
  "The lane, from behind the foul line"
} else {
  yours = @tracks.count(it => it.bowler == :you)
  "The lane, from behind the foul line, with {@tracks.size.with_noun("track", "tracks")}, {yours} of them yours"
}

pub view Stage() {
  var resizes = 0

  // It has to go when the canvas does, since nothing would then hear the pointer lift.
  var drag = Drag()

  task paint {
    restart on @scene, @zoom, @tracks, @resizes

    await next_draw()
    surface = Surface.of(document.element("canvas#lane")) else return

    // For someone who has asked for less motion, the camera cuts instead of gliding.
    is_calm = Window.matches_media("(prefers-reduced-motion: reduce)")
    @scene.paint(surface, if is_calm { @zoom.round() } else { @zoom }, @tracks)
  }

  <section class="stage" aria-label="Lane">
    <canvas
      id="lane"
      role="img"
      aria-label={@description}
      on.mount={ResizeObserver(_ => @resizes += 1).observe(element)}
      class.aimable={session.can_bowl}
      on.pointerdown={@drag.start(event)}
      on.pointermove={@drag.follow(event)}
      on.pointerup={@drag.end(event, is_canceled: false)}
      on.pointercancel={@drag.end(event, is_canceled: true)}
    ></canvas>
    if session.can_bowl { <DeckMap/> }
    <div class="corner">
      <div class="traffic" role="status">
        if session.can_bowl { <p>{words.traffic(aiming.line_traffic)}</p> }
      </div>
      if aiming.offer is some(offer) {
        <button class="offer" on.click={aiming.take_offer()}>{words.coach_button(offer)}</button>
      }
    </div>
    <div class="no-line" role="status">
      if aiming.has_no_fresh_line {
        <p>"No board reaches the pocket with this speed and spin."</p>
      }
    </div>
    <div class="callout" role="status">
      if projector.playing is some(shown) { <Callout number={shown.number}/> }
    </div>
    if session.is_busy {
      <button
        class="skip small"
        on.click={
          session.skip()
          shield.raise(event)
        }
      >
        "Skip"
        <Icon name={icons.fast_forward}/>
      </button>
    }
  </section>
}

// A ball's result, which shows once the ball has joined the game.
view Callout(number: Size) {
  delivery = session.game.deliveries.get(number) else return
  drift = Drift.of(session.game, number)

  <p class="by-{delivery.bowler.name}" class.cleared={delivery.left.is_empty()}>
    <small>{session.name_of(delivery.bowler)}</small>
    " {words.outcome(delivery)} "
    if drift.is_noticeable() { <small class="drift">{words.verdict(drift)}</small> }
  </p>
}
