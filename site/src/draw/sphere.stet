// Paints a ball, with marks on it that show how it's turning.
import browser
import math { tau }
import /site/src/rules/ball { radius }
import /site/src/rules/game { Bowler }
import /site/src/rules/lane
import /site/src/rules/vector { Vector }
import ./camera { Camera }
import ./colors

// It has turned through `turned` radians, as if it were rolling toward `roll`.
pub data Sphere { bowler: Bowler, position: Vector, roll: Vector, turned: F64 = 0.0 }

// A spot on a ball of radius 1, before it has turned.
data Spot { place: Vector, z: F64, size: F64, is_hole: Bool = false }

const spots: List<Spot> = List.filled_by(70, fleck) + [
  Spot { place: Vector { x: -0.2, y: -0.78 }, z: 0.59, size: 0.11, is_hole: true },
  Spot { place: Vector { x: 0.14, y: -0.78 }, z: 0.61, size: 0.11, is_hole: true },
  Spot { place: Vector { x: -0.02, y: -0.99 }, z: 0.1, size: 0.135, is_hole: true },
]

// Turning by the golden angle each time spreads the flecks evenly over the ball.
fn fleck(number: Int) -> Spot {
  z = F64(number) / 35.0 - 0.99
  around = Vector { x: (F64(number) * 2.4).cos(), y: (F64(number) * 2.4).sin() }
  Spot { place: around * (1.0 - z * z).sqrt(), z, size: 0.012 + F64(number % 4) * 0.009 }
}

// With `mirror` at -1, it paints the ball's reflection in the lane.
pub fn Sphere.paint(self, pen: CanvasRenderingContext2D, camera: Camera, mirror: F64) {
  past_edge = max(@position.y - lane.pit_y, 0.0)
  sink = (@position.x.abs() - lane.half_width).clamp(0.0, 2.0)
  if past_edge > 12.0 or (mirror < 0.0 and (sink > 0.0 or @position.y < 12.0)) { return }
  center = camera.see(@position, z: (radius - sink - past_edge / 4.0) * mirror)

  pen.save()
  pen.global_alpha *= 1.0 - past_edge / 12.0
  pen.translate(center.x, center.y)
  pen.scale(radius * center.scale, radius * center.scale)
  @paint_body(pen)
  if mirror > 0.0 {
    for spot in spots { paint_spot(pen, @turn(spot)) }
    paint_shine(pen)
  }

  pen.restore()
}

fn Sphere.paint_body(self, pen: CanvasRenderingContext2D) {
  shading = pen.create_radial_gradient(-0.35, -0.45, 0.05, 0, 0, 1.05)
  shading.add_color_stop(0, colors.of(@bowler, 58))
  shading.add_color_stop(0.55, colors.of(@bowler, 32))
  shading.add_color_stop(1, colors.of(@bowler, 10))
  pen.fill_style = shading
  pen.begin_path()
  pen.arc(0, 0, 1, 0, tau)
  pen.fill()
}

fn Sphere.turn(self, spot: Spot) -> Spot {
  forward = @roll.with_length(1.0)
  (ahead, sine, cosine) = (spot.place.dot(forward), @turned.sin(), @turned.cos())
  place = spot.place + forward * (ahead * cosine + spot.z * sine - ahead)
  Spot { ..spot, place, z: spot.z * cosine - ahead * sine }
}

// A spot looks narrower as it nears the ball's edge, and is hidden on the far side.
fn paint_spot(pen: CanvasRenderingContext2D, spot: Spot) {
  facing = -spot.place.y
  if facing < 0.15 { return }
  pen.fill_style = if spot.is_hole { "#04060d" } else { "rgb(255 255 255 / 0.4)" }
  pen.begin_path()
  outward = (-spot.z).atan2(spot.place.x)
  pen.ellipse(spot.place.x, -spot.z, spot.size * facing, spot.size, outward, 0, tau)
  pen.fill()
}

fn paint_shine(pen: CanvasRenderingContext2D) {
  shine = pen.create_radial_gradient(-0.45, -0.55, 0, -0.45, -0.55, 0.28)
  shine.add_color_stop(0, "rgb(255 255 255 / 0.75)")
  shine.add_color_stop(1, "rgb(255 255 255 / 0)")
  pen.fill_style = shine
  pen.fill_rect(-1, -1, 1, 1)
}
