// An oil map on a canvas, which fills whatever room it's given.
import browser
import /site/src/draw/oil_map { OilMap }
import /site/src/draw/surface { Surface }

pub view MapPicture(map: OilMap, is_thumbnail: Bool = false, ...canvas) {
  var mounted: HTMLCanvasElement? = none
  var resizes = 0

  task paint {
    restart on map, @resizes

    await next_draw()
    surface = Surface.of(@mounted else return) else return
    if is_thumbnail { map.paint_thumbnail(surface) } else { map.paint(surface) }
  }

  <span>
    <canvas
      on.mount={
        @mounted = element
        ResizeObserver(_ => @resizes += 1).observe(element)
      }
      ...
    ></canvas>
  </span>
}
