// Puts the room, the pins and the ball together into one picture.
import browser
import /site/src/rules/lane
import /site/src/rules/pin { Pin }
import /site/src/rules/vector { Vector }
import ./alley
import ./camera { Camera }
import ./pins
import ./surface { Surface }

pub data Scene { pins: List<Pin> }

pub fn Scene.paint(self, surface: Surface, zoom: F64) {
  (pen, camera) = (surface.pen, Camera(surface.width, surface.height, zoom))
  alley.paint_wall(pen, camera)
  for lanes_over in [-2.0, 2.0, -1.0, 1.0] {
    paint_neighbor(pen, camera, lanes_over * alley.lane_pitch)
  }

  alley.paint_shadows(pen, camera)
  alley.paint_lane(pen, camera, 0.0)
  alley.paint_approach(pen, camera)

  from_back = @pins.sorted_by(it => -it.position.y)
  pen.global_alpha = 0.16
  for it in from_back { pins.paint(pen, camera, it, mirror: -1.0) }
  pen.global_alpha = 1
  for it in from_back { pins.paint(pen, camera, it) }
}

fn paint_neighbor(pen: CanvasRenderingContext2D, camera: Camera, middle: F64) {
  nearest_edge = camera.see(Vector { x: middle.abs() - alley.lane_pitch / 2.0, y: lane.pit_y })
  if nearest_edge.x > camera.width { return }
  alley.paint_lane(pen, camera, middle)
  for number in reverse pin.all {
    pins.paint(pen, camera, Pin { number, position: pin.spot(number) + Vector { x: middle } })
  }
}
