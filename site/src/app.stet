import icons { Icon }
import ./memory
import ./session
import ./views/coach { Coach }
import ./views/controls { Controls }
import ./views/new_game { NewGame }
import ./views/review { Review }
import ./views/scoreboard { Scoreboard }
import ./views/stage { Stage }

view Page() {
  var is_choosing = false

  <main class="alley dark">
    <header>
      <h1>"The Lane Is " <em>"Changing"</em></h1>
      if memory.best_score is some(best) {
        <span class="best muted wide-only">"Your best: {best}"</span>
      }
      <button class="ghost small" aria-label="New game" on.click={@is_choosing = true}>
        <Icon name={icons.rotate_ccw}/>
        <span class="wide-only">"New game"</span>
      </button>
    </header>
    <Scoreboard/>
    if session.is_over {
      <Review on.again={@is_choosing = true}/>
    } else {
      <div class="play">
        <Stage/>
        <aside>
          <Controls/>
          <Coach/>
        </aside>
      </div>
    }
    if @is_choosing { <NewGame on.close={@is_choosing = false}/> }
  </main>
}
