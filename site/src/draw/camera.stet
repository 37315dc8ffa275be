// A long lens that looks down the lane, and rides up to the pins as `zoom` goes from 0 to 1.
import /site/src/rules/lane
import /site/src/rules/vector { Vector }

// A place on the canvas, and how many pixels an inch covers there.
pub data Point { x: F64, y: F64, scale: F64 }

// `width` and `height` are the canvas's. The camera itself is at `y` and `elevation`, in inches.
pub data Camera { width: F64, height: F64, y: F64, elevation: F64, focus: F64, horizon: F64 }

pub fn Camera.new(width: F64, height: F64, zoom: F64) -> Camera {
  // A narrow canvas gets a wider lens from higher up, so that the lane still fills its height.
  focus = 9.25 * min(height, width * 1.05)
  y = mix(-480.0, 260.0, zoom)
  elevation = mix(465.0, 800.0, zoom) * height / focus
  head_pin_row = mix(0.34, 0.68, zoom) * height
  horizon = head_pin_row - focus * elevation / (lane.head_pin_y - y)
  Camera { width, height, y, elevation, focus, horizon }
}

pub fn mix(from: F64, to: F64, share: F64) -> F64 { from + (to - from) * share }

// Where a place shows, if it's `z` inches above the lane.
pub fn Camera.see(self, place: Vector, z: F64 = 0.0) -> Point {
  scale = @focus / (max(place.y, @nearest_y()) - @y)
  Point { x: @width / 2.0 + place.x * scale, y: @horizon + (@elevation - z) * scale, scale }
}

// Anything nearer than this is far below the canvas, or behind the camera.
pub fn Camera.nearest_y(self) -> F64 { @y + 150.0 }

// The place on the lane that shows at a pixel. Above the pins, it's level with the last row.
pub fn Camera.place_at(self, x: F64, y: F64) -> Vector {
  scale = max((y - @horizon) / @elevation, @focus / (lane.pit_y - @y))
  Vector { x: (x - @width / 2.0) / scale, y: @y + @focus / scale }
}

test "a place is found again from where it shows" {
  camera = Camera(each(390.0, 900.0), 500.0, each(0.0, 1.0))
  place = Vector { x: -12.0, y: 600.0 }
  point = camera.see(place)
  expect (camera.place_at(point.x, point.y) - place).length() < 0.001
}

test "the whole lane is in view while aiming, on a canvas of any shape" {
  camera = Camera(each(320.0, 1400.0), each(300.0, 900.0), 0.0)
  corner = camera.see(Vector { x: lane.half_width })
  expect corner.x < camera.width and corner.y < camera.height
  expect camera.see(Vector { y: lane.pit_y }, z: 15.0).y > 0.0
}
