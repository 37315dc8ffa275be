import icons { Icon }
import ./keys
import ./memory
import ./saving
import ./session
import ./views/coach { Coach }
import ./views/controls { Controls }
import ./views/help { Help }
import ./views/new_game { NewGame }
import ./views/review { Review }
import ./views/scoreboard { Scoreboard }
import ./views/shield { Shield }
import ./views/stage { Stage }

view Page() {
  var is_choosing = false
  var is_helping = false

  // The focus goes back to the button that opened the dialog, and Space mustn't open it again.
  action close_dialogs() {
    restart if running

    (@is_choosing, @is_helping) = (false, false)
    await next_draw()
    keys.note_dialog_closed()
    if session.can_bowl { Window.focus("bowl") }
  }

  <main
    class="alley dark"
    on.keydown={keys.press(event)}
    on.keyup={keys.withhold_space(event)}
    on.mousedown={keys.note_mousedown(event)}
  >
    <Header on.help={@is_helping = true} on.new_game={@is_choosing = true}/>
    <Scoreboard/>
    if session.is_over {
      <Review on.again={@is_choosing = true}/>
    } else {
      <div class="play">
        <div class="lane-column">
          if saving.has_lost_game {
            <p class="alert warning" role="alert">
              "Your last game couldn't be brought back, so this is a new one."
            </p>
          }
          <Stage/>
        </div>
        <aside>
          <Controls/>
          <Coach/>
        </aside>
      </div>
    }
    if @is_choosing { <NewGame on.close={close_dialogs()}/> }
    if @is_helping { <Help on.close={close_dialogs()}/> }
    <Shield/>
  </main>
}

view Header(on.help, on.new_game) {
  <header>
    <h1>"The Lane Is " <em>"Changing"</em></h1>
    if memory.best_score is some(best) {
      <span class="best muted wide-only">"Your best: {best}"</span>
    }
    <button
      class="ghost small"
      aria-label={if memory.is_muted { "Unmute" } else { "Mute" }}
      on.click={memory.set_muted(not memory.is_muted)}
    >
      <Icon name={if memory.is_muted { icons.volume_x } else { icons.volume_2 }}/>
    </button>
    <button class="ghost small" aria-label="How to play" on.click={on.help()}>
      <Icon name={icons.circle_help}/>
      <span class="wide-only">"How to play"</span>
    </button>
    <button class="ghost small" aria-label="New game" on.click={on.new_game()}>
      <Icon name={icons.rotate_ccw}/>
      <span class="wide-only">"New game"</span>
    </button>
  </header>
}
