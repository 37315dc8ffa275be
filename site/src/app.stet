import ./session
import ./views/coach { Coach }
import ./views/controls { Controls }
import ./views/review { Review }
import ./views/scoreboard { Scoreboard }
import ./views/stage { Stage }

view Page() {
  <main class="alley dark">
    <header>
      <h1>"The Lane Is " <em>"Changing"</em></h1>
    </header>
    <Scoreboard/>
    if session.is_over {
      <Review/>
    } else {
      <div class="play">
        <Stage/>
        <aside>
          <Controls/>
          <Coach/>
        </aside>
      </div>
    }
  </main>
}
