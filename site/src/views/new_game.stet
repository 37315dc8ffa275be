// The choice of a rival and a pattern of oil.
import widgets/dialog
import /site/src/rules/pattern { Pattern }
import /site/src/rules/rival { Rival }
import /site/src/session
import ./shield

pub view NewGame(on.close) {
  var rival = session.rival
  var pattern = session.game.pattern

  live is_under_way = session.is_busy or not (session.is_over or session.game.deliveries.is_empty())

  <dialog.Dialog aria-label="New game" on.close={on.close()} on.click={shield.raise(event)}>
    <form
      on.submit={
        session.start(@pattern, @rival)
        on.close()
      }
    >
      <h2>"New game"</h2>
      <fieldset>
        <legend>"Your rival"</legend>
        for choice in Rival.all {
          <Choice
            group="rival"
            name={choice.label}
            detail={choice.habit}
            is_chosen={@rival == choice}
            on.choose={@rival = choice}
          />
        }
      </fieldset>
      <fieldset>
        <legend>"The oil"</legend>
        for choice in Pattern.all {
          <Choice
            group="pattern"
            name={choice.label}
            detail="{choice.feet} feet. {choice.character()}"
            is_chosen={@pattern == choice}
            on.choose={@pattern = choice}
          />
        }
      </fieldset>
      if @is_under_way {
        <p class="warning">"This ends the game that you're playing."</p>
      }
      <footer>
        <button type="button" on.click={on.close()}>"Cancel"</button>
        <button class="primary">"Oil the lane"</button>
      </footer>
    </form>
  </dialog.Dialog>
}

view Choice(group: Literal, name: Str, detail: Str, is_chosen: Bool, on.choose) {
  <label>
    <input type="radio" name={group} aria-label={name} checked={is_chosen} on.change={on.choose()}/>
    <span><b>{name}</b> <small>{detail}</small></span>
  </label>
}
