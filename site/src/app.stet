import browser
import ./draw/scene { Scene }
import ./draw/surface { Surface }
import ./rules/game { Game }

fn paint(canvas: HTMLCanvasElement) {
  surface = Surface.of(canvas) else return
  Scene { pins: Game(:house, 1).rack() }.paint(surface, 0.0)
}

view Page() {
  <main class="dark">
    <h1>"The Lane Is Changing"</h1>
    <canvas role="img" aria-label="The lane" on.mount={paint(element)}></canvas>
  </main>
}
