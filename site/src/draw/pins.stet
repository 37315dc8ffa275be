// Paints a pin at any tilt, as a stack of bands from its base to its head.
import browser
import math { tau }
import /site/src/rules/lane
import /site/src/rules/pin { Pin }
import ./camera { Camera, Point, mix }

const height = 15.0

// A band's outline has the pin's radius at each of a few heights, in inches.
data Band { is_red: Bool = false, outline: List<(F64, F64)> }

const bands: List<Band> = [
  white_band([
    (0.0, 1.05), (0.75, 1.42), (2.25, 1.98), (4.2, 2.48), (6.2, 2.3), (8.2, 1.3), (9.2, 1.02),
  ]),
  Band { is_red: true, outline: [(9.2, 1.02), (9.7, 0.93)] },
  Band { outline: [(9.7, 0.93), (10.2, 0.9)] },
  Band { is_red: true, outline: [(10.2, 0.9), (10.7, 0.93)] },
  white_band([(10.7, 0.93), (12.0, 1.1), (13.6, 1.36), (14.7, 0.95), (15.0, 0.2)]),
]

fn white_band(corners: [(F64, F64)]) -> Band { Band { outline: rounded(rounded(corners)) } }

// Cuts off each corner of an outline, and leaves its ends where they are.
fn rounded(corners: [(F64, F64)]) -> List<(F64, F64)> {
  var outline: List<(F64, F64)> = [corners[0]]
  for next in 1..corners.size {
    (from, to) = (corners[next - 1], corners[next])
    for share in [0.25, 0.75] {
      outline.push((mix(from.0, to.0, share), mix(from.1, to.1, share)))
    }
  }

  outline + [corners[corners.size - 1]]
}

// With `mirror` at -1, it paints the pin's reflection in the lane.
pub fn paint(pen: CanvasRenderingContext2D, camera: Camera, it: Pin, mirror: F64 = 1.0) {
  past_edge = max(it.position.y - lane.pit_y + 2.0, 0.0)
  if past_edge > 4.3 { return }
  (base, head) = ends(camera, it, mirror)
  length = (head.x - base.x).hypot(head.y - base.y) / base.scale

  pen.save()
  pen.global_alpha *= 1.0 - past_edge / 4.3
  pen.translate(base.x, base.y)
  pen.rotate((head.x - base.x).atan2(base.y - head.y))
  pen.scale(base.scale, -base.scale)

  // The end that's farther from the camera is painted first.
  is_head_away = it.tilt > 0.3 and it.axis().y > 0.0
  for band in if is_head_away { bands.reversed() } else { bands } {
    paint_band(pen, band, min(length / height, 1.0))
  }

  pen.restore()
}

// A fast pin is thrown into the air as it falls, and one that's off the boards lies in the gutter.
fn ends(camera: Camera, it: Pin, mirror: F64) -> (Point, Point) {
  (lean, rise) = (it.tilt.sin(), it.tilt.cos())
  hop = min(it.velocity.length() / 45.0, 5.0) * lean
  sink = (it.position.x.abs() - lane.half_width).clamp(0.0, 1.5)
  z = pin.radius * lean + hop - sink
  along = it.axis() * (height * lean)
  base = camera.see(it.position - along * 0.4, z: z * mirror)
  (base, camera.see(it.position + along * 0.6, z: (z + height * rise) * mirror))
}

// `shortening` is 1 for a pin that's seen from the side, and 0 for one that's seen from its end.
fn paint_band(pen: CanvasRenderingContext2D, band: Band, shortening: F64) {
  widest = band.outline.map(((_, radius)) => radius).max() else 0.0
  shading = pen.create_linear_gradient(-widest, 0, widest, 0)
  shading.add_color_stop(0, if band.is_red { "#a3221c" } else { "#c4bfc4" })
  shading.add_color_stop(0.35, if band.is_red { "#f0483a" } else { "#fffdf6" })
  shading.add_color_stop(1, if band.is_red { "#7d1717" } else { "#9590a6" })
  pen.fill_style = shading

  pen.begin_path()
  for (z, radius) in band.outline { pen.line_to(radius, z * shortening) }
  for (z, radius) in reverse band.outline { pen.line_to(-radius, z * shortening) }
  roundness = max((1.0 - shortening * shortening).sqrt(), 0.12)

  // From the side, a pin's cross-sections show only at a band's ends.
  for at, (z, radius) in band.outline {
    if shortening > 0.97 and 0 < at < band.outline.size - 1 { continue }
    pen.move_to(radius, z * shortening)
    pen.ellipse(0, z * shortening, radius, radius * roundness, 0, 0, tau)
  }

  pen.fill()
}
