import widgets/dialog
import widgets/shortcuts
import /site/src/keys
import ./shield

pub view Help(on.close) {
  <dialog.Dialog aria-label="How to play" on.close={on.close()} on.click={shield.raise(event)}>
    <div class="help">
      <h2 tabindex="-1" autofocus>"How to play"</h2>
      <p>
        "A spinning ball skids on oil, and hooks once the boards are dry. To strike, hook it into the "
        <b>"pocket"</b>
        ", just beside the head pin. The more spin a ball has for its speed, the harder it drives "
        "through the pins. One with no spin goes straight, which suits a spare, but it seldom strikes."
      </p>
      <p>
        "Every ball, yours or your rival's, lifts oil from its track and smears some farther down. "
        "The dots show where your shot would go on " <b>"fresh oil"</b> ", so they grow less true "
        "as the game goes on. Allow for the drift, or move to boards that nobody has used."
      </p>
      <p>
        "Once your hook drifts, a " <b>"Coach"</b> " button on the lane may say how far from the "
        "pocket to aim. It goes back to the board, speed and spin of your last ball at ten pins, "
        "and aims the dots there."
      </p>
      <p>
        <b>"Tracks"</b> " shows where each ball has been. " <b>"Traffic"</b> " is how many earlier "
        "balls ran within two boards of your dots, on average over the oiled part of the lane. "
        "With all ten pins up, " <b>"Fresh line"</b> " keeps your speed and spin, and moves you to "
        "the line to the pocket that has the least traffic."
      </p>
      <p>
        "Your hand never slips: the ball leaves just as you set it. Drag the ball to choose a board, "
        "and drag down the lane to aim, or use the sliders or these keys."
      </p>
      <shortcuts.Sheet commands={keys.commands}/>
      <button class="primary" on.click={on.close()}>"Got it"</button>
    </div>
  </dialog.Dialog>
}
