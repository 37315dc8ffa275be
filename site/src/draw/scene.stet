// Puts the room, the pins and the ball together into one picture.
import browser
import /site/src/rules/lane
import /site/src/rules/pin { Pin }
import /site/src/rules/track { Track }
import /site/src/rules/vector { Vector }
import ./alley
import ./camera { Camera }
import ./colors
import ./pins
import ./sphere { Sphere }
import ./surface { Surface }

// `dots` is where the shot would go on fresh oil, and `trail` is where the ball has really been.
// `is_aiming` holds until the ball has moved.
pub data Scene {
  pins: List<Pin>,
  ball: Sphere?,
  dots: List<Vector> = [],
  trail: List<Vector> = [],
  trail_color: Text = "",
  is_aiming: Bool = false,
}

pub fn Scene.paint(self, surface: Surface, zoom: F64, tracks: [Track]) {
  (pen, camera) = (surface.pen, Camera(surface.width, surface.height, zoom))
  alley.paint_wall(pen, camera)
  for lanes_over in [-2.0, 2.0, -1.0, 1.0] {
    paint_neighbor(pen, camera, lanes_over * alley.lane_pitch)
  }

  alley.paint_shadows(pen, camera)
  alley.paint_lane(pen, camera, 0.0)
  alley.paint_approach(pen, camera)

  // A track is faint, so that boards that several balls have used show darker.
  pen.global_alpha = 0.55
  for it in tracks {
    paint_line(pen, camera, it.places, colors.of(it.bowler, 42), width: 2.0)
  }

  pen.global_alpha = 1

  paint_line(pen, camera, @trail, @trail_color)
  has_rims = not tracks.is_empty()
  paint_dots(pen, camera, @dots, has_rims)
  pen.global_alpha = 0.16
  @paint_pieces(pen, camera, mirror: -1.0)
  pen.global_alpha = 1
  @paint_pieces(pen, camera, mirror: 1.0)

  // The player aims by the last dot, so until the ball leaves, no pin may hide it.
  if @is_aiming { paint_dots(pen, camera, last_stretch(@dots), has_rims) }
}

// The end of a line, which is painted to get its last dot. A dot is a dash, so it needs some line
// to lie on. The last two places can be as good as the same, so this takes three.
fn last_stretch(places: [Vector]) -> [Vector] { places[max(places.size - 3, 0)..] }

// A pale rim sets each dot off from the tracks beneath it.
fn paint_dots(pen: CanvasRenderingContext2D, camera: Camera, places: [Vector], has_rims: Bool) {
  if has_rims {
    paint_line(pen, camera, places, "#fffdf6", width: 7.5, is_dotted: true)
  }

  paint_line(pen, camera, places, "#22305c", is_dotted: true)
}

// Paints from the back, so that what's near hides what's far.
fn Scene.paint_pieces(self, pen: CanvasRenderingContext2D, camera: Camera, mirror: F64) {
  from_back = @pins.sorted_by(it => -it.position.y)
  behind = from_back.partition_point(it => it.position.y > (@ball?.position.y else 0.0))
  for it in from_back[..behind] { pins.paint(pen, camera, it, mirror: mirror) }
  if @ball is some(ball) { ball.paint(pen, camera, mirror) }
  for it in from_back[behind..] { pins.paint(pen, camera, it, mirror: mirror) }
}

fn paint_line(
  pen: CanvasRenderingContext2D,
  camera: Camera,
  places: [Vector],
  color: Str,
  width: F64 = 4.0,
  is_dotted: Bool = false,
) {
  pen.save()
  pen.begin_path()

  // A line that's drawn from its far end has a dot just there, and keeps its dots still while the
  // camera moves.
  for place in reverse places {
    if place.y < camera.nearest_y() { break }
    point = camera.see(place)
    pen.line_to(point.x, point.y)
  }

  if is_dotted { pen.set_line_dash([0.1, 9.0]) }
  pen.line_cap = :round
  pen.line_width = width
  pen.stroke_style = color
  pen.stroke()
  pen.restore()
}

fn paint_neighbor(pen: CanvasRenderingContext2D, camera: Camera, middle: F64) {
  nearest_edge = camera.see(Vector { x: middle.abs() - alley.lane_pitch / 2.0, y: lane.pit_y })
  if nearest_edge.x > camera.width { return }
  alley.paint_lane(pen, camera, middle)
  for number in reverse pin.all {
    pins.paint(pen, camera, Pin { number, position: pin.spot(number) + Vector { x: middle } })
  }
}
