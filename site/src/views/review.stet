// After the game, the oil is shown at last: a map for each frame, and what it did to each ball.
import widgets/tabs
import /site/src/draw/oil_map { Layer, OilMap }
import /site/src/rules/drift { Drift }
import /site/src/rules/game { Delivery, Game }
import /site/src/rules/score { frame_count }
import /site/src/rules/traffic
import /site/src/rules/words
import /site/src/session
import ./map_picture { MapPicture }

// A ball, with its position among the game's deliveries.
data Studied { key number: Size, delivery: Delivery, drift: Drift }

fn study(game: Game) -> List<Studied> {
  List.filled_by(game.deliveries.size, number => {
    Studied { number, delivery: game.deliveries[number], drift: Drift.of(game, number) }
  })
}

pub view Review(on.again) {
  live balls = study(session.game)
  var layer = Layer.change

  // The review opens on the player's ball that drifted most.
  var chosen = study(session.game)
      .filter(it => it.delivery.bowler == :you)
      .max_by(it => it.drift.tenths().abs())?.number
    else 0

  live frame = @balls.get(@chosen)?.delivery.frame else 0

  // A frame's first ball is the player's.
  live openers =
    List.filled_by(frame_count, frame => @balls.find_where(it => it.delivery.frame == frame) else 0)

  fn map_of(ball: Studied) -> OilMap {
    OilMap { delivery: ball.delivery, fresh: session.fresh_oil, layer: @layer }
  }

  <section class="review" aria-label="Review">
    <Summary on.again={on.again()}/>
    <tabs.Tabs
      id="frames"
      class="frames"
      aria-label="Frames"
      items={@openers}
      selected={@openers[@frame]}
      on.select={@chosen = value}
    >
      view label(number) {
        ball = @balls.get(number) else return
        <MapPicture map={map_of(ball)} is_thumbnail={true} aria-hidden="true"/>
        <b><span class="wide-only">"Frame "</span>"{ball.delivery.frame + 1}"</b>
        <small class="wide-only" class.drifted={ball.drift.is_noticeable()}>
          " {words.short_verdict(ball.drift)}"
        </small>
      }
    </tabs.Tabs>
    <tabs.Panel id="frames" class="frame-panel">
      <figure>
        <div class="segmented" role="group" aria-label="Map">
          for choice in Layer.all {
            <button class="small" aria-pressed={@layer == choice} on.click={@layer = choice}>
              {choice.label}
            </button>
          }
        </div>
        if @balls.get(@chosen) is some(ball) {
          <MapPicture
            map={map_of(ball)}
            role="img"
            aria-label="The oil as the chosen ball found it"
          />
          <Legend layer={@layer} delivery={ball.delivery}/>
        }
      </figure>
      <ol class="balls">
        for ball in @balls {
          if ball.delivery.frame != @frame { continue }
          <Ball ball={ball} is_chosen={ball.number == @chosen} on.choose={@chosen = ball.number}/>
        }
      </ol>
    </tabs.Panel>
  </section>
}

view Summary(on.again) {
  live yours = session.game.side(:you).card.total()
  live rivals = session.game.side(:rival).card.total()

  <header>
    <h2 tabindex="-1" autofocus>{words.final_score(@yours, @rivals, session.rival.label)}</h2>
    <p>
      "{session.game.deliveries.size} balls carried off {drift.percent_gone(session.game)}% of the oil. "
      "Here is the lane that you couldn't see."
    </p>
    <button class="primary" on.click={on.again()}>"Play again"</button>
  </header>
}

view Legend(layer: Layer, delivery: Delivery) {
  <figcaption class="by-{delivery.bowler.name}">
    if layer == :change {
      <span><i class="lifted"></i>"Lifted"</span>
      <span><i class="oily"></i>"Smeared"</span>
    } else {
      <span><i class="oily"></i>"Oil"</span>
    }
    <span><i class="path"></i>"This ball"</span>
    <span><i class="dots"></i>"On fresh oil"</span>
  </figcaption>
}

view Ball(ball: Studied, is_chosen: Bool, on.choose) {
  Studied { delivery, drift, .. } = ball

  <li class="by-{delivery.bowler.name}" class.chosen={is_chosen}>
    <button class="plain" aria-pressed={is_chosen} on.click={on.choose()}>
      <b class="who">{session.name_of(delivery.bowler)}</b>
      <b>" {words.outcome_and_leave(delivery)} "</b>
      <small class.drifted={drift.is_noticeable()}>{words.verdict(drift)}</small>
    </button>
    if is_chosen {
      tenths = traffic.on(drift.on_fresh, session.game.pattern, session.tracks[..ball.number])
      <div class="why">
        <p class="muted">{words.shot_line(delivery.shot)}</p>
        <p class="traffic muted">{words.traffic(tenths)}</p>
        <p>{words.observation(drift)}</p>
        for sentence in words.explanation(drift, delivery, session.rival.label) {
          <p>{sentence}</p>
        }
      </div>
    }
  </li>
}
