// The room: the lanes, their markings and the lit wall behind the pins.
import browser
import math { tau }
import /site/src/rules/lane { half_width, pit_y }
import /site/src/rules/vector { Vector }
import ./camera { Camera, Point }

// From the middle of one lane to the middle of the next.
pub const lane_pitch = 68.0

const wall_x = half_width + lane.gutter_width
const back_y = pit_y + 14.0
const opening_height = 19.0

fn polygon(pen: CanvasRenderingContext2D, corners: [Point]) {
  pen.begin_path()
  for corner in corners { pen.line_to(corner.x, corner.y) }
  pen.fill()
}

// Fills a rectangle of the floor.
fn patch(
  pen: CanvasRenderingContext2D,
  camera: Camera,
  left: F64,
  right: F64,
  near: F64,
  far: F64,
) {
  corners = [(left, near), (right, near), (right, far), (left, far)]
  polygon(pen, corners.map(((x, y)) => camera.see(Vector { x, y })))
}

pub fn paint_wall(pen: CanvasRenderingContext2D, camera: Camera) {
  lintel = camera.see(Vector { y: back_y }, z: opening_height)
  pen.fill_style = "#07080f"
  pen.fill_rect(0, 0, camera.width, camera.height)

  glow = pen.create_linear_gradient(0, lintel.y - 30.0 * lintel.scale, 0, lintel.y)
  glow.add_color_stop(0, "#0d1026")
  glow.add_color_stop(1, "#2b1c4a")
  pen.fill_style = glow
  pen.fill_rect(0, 0, camera.width, lintel.y)

  paint_neon(pen, camera, "#ff6b57", height: 7.5, phase: 0.0)
  paint_neon(pen, camera, "#4fd8d0", height: 8.5, phase: 2.2)
  paint_neon(pen, camera, "#ffc857", height: 9.5, phase: 4.4)
  pen.fill_style = "#ffe2b0"
  pen.fill_rect(0, lintel.y - 0.3 * lintel.scale, camera.width, 0.3 * lintel.scale)
}

// A tube of light that wanders along the wall, as the lines wander on the lane.
fn paint_neon(pen: CanvasRenderingContext2D, camera: Camera, color: Str, height: F64, phase: F64) {
  pen.begin_path()
  for step in -90..=90 {
    x = F64(step) * 2.5
    z = opening_height + height + 3.2 * (x / lane_pitch * tau + phase).sin()
    point = camera.see(Vector { x, y: back_y }, z: z)
    pen.line_to(point.x, point.y)
  }

  pen.stroke_style = color
  for (inches, opacity) in [(3.0, 0.06), (1.4, 0.14), (0.45, 0.95)] {
    pen.global_alpha = opacity
    pen.line_width = inches * camera.see(Vector { y: back_y }).scale
    pen.stroke()
  }

  pen.global_alpha = 1
}

// Paints the lane whose middle is at `middle`.
pub fn paint_lane(pen: CanvasRenderingContext2D, camera: Camera, middle: F64) {
  paint_gutters(pen, camera, middle)
  pen.fill_style = "#c99555"
  patch(pen, camera, middle - half_width, middle + half_width, 0.0, pit_y)
  for board in 1..=lane.boards { paint_board(pen, camera, middle, board) }
  paint_markings(pen, camera, middle)
  paint_light(pen, camera, middle)
  for side in [-1.0, 1.0] { paint_side_wall(pen, camera, middle, side) }
}

fn paint_gutters(pen: CanvasRenderingContext2D, camera: Camera, middle: F64) {
  pen.fill_style = "#343a58"
  patch(pen, camera, middle - lane_pitch / 2.0, middle + lane_pitch / 2.0, 0.0, pit_y)
  for (inset, color) in [(0.0, "#1b1f33"), (1.6, "#131626"), (3.2, "#0c0e1a")] {
    pen.fill_style = color
    patch(pen, camera, middle - wall_x + inset, middle - half_width - inset, 0.0, pit_y)
    patch(pen, camera, middle + half_width + inset, middle + wall_x - inset, 0.0, pit_y)
  }
}

// Each board is a run of planks, whose joints and shades are scattered by its number.
fn paint_board(pen: CanvasRenderingContext2D, camera: Camera, middle: F64, board: Int) {
  left = middle + lane.x_of(F64(board) + 0.47)
  right = middle + lane.x_of(F64(board) - 0.47)
  stagger = F64(board * 67 % 190)
  for plank in 0..5 {
    near = max(F64(plank) * 190.0 - stagger, 0.0)
    far = min(F64(plank + 1) * 190.0 - stagger, pit_y)
    shade = (board * board * 5 + plank * 7 + board * plank) % 8
    pen.fill_style = "hsl({33 + shade / 2} 66% {67 + shade}%)"
    patch(pen, camera, left, right, near, far)
  }
}

// The arrows, dots and range finders that bowlers aim by.
fn paint_markings(pen: CanvasRenderingContext2D, camera: Camera, middle: F64) {
  pen.fill_style = "#6b3a1e"
  for board in 5..=35 by 5 {
    (x, y) = (middle + lane.x_of(F64(board)), 186.0 - F64((board - 20).abs()) * 2.4)
    tip = camera.see(Vector { x, y: y + 20.0 })
    polygon(pen, [camera.see(Vector { x: x - 0.7, y }), tip, camera.see(Vector { x: x + 0.7, y })])
  }

  for board in [3, 5, 8, 11, 14, 26, 29, 32, 35, 37] {
    dot = camera.see(Vector { x: middle + lane.x_of(F64(board)), y: 84.0 })
    pen.begin_path()
    pen.ellipse(dot.x, dot.y, 0.35 * dot.scale, 0.16 * dot.scale, 0, 0, tau)
    pen.fill()
  }

  pen.fill_style = "#6b3a1e88"
  for (board, y) in [(10.0, 480.0), (15.0, 408.0), (25.0, 408.0), (30.0, 480.0)] {
    x = middle + lane.x_of(board)
    patch(pen, camera, x - 0.45, x + 0.45, y, y + 36.0)
  }
}

// The pin deck is brightly lit, and the light falls off toward the bowler.
fn paint_light(pen: CanvasRenderingContext2D, camera: Camera, middle: F64) {
  (far, near) = (camera.see(Vector { y: pit_y }), camera.see(Vector {}))
  light = pen.create_linear_gradient(0, far.y, 0, near.y)
  light.add_color_stop(0, "rgb(255 246 222 / 0.4)")
  light.add_color_stop(0.22, "rgb(120 60 40 / 0.1)")
  light.add_color_stop(1, "rgb(40 16 40 / 0.4)")
  pen.fill_style = light
  patch(pen, camera, middle - half_width, middle + half_width, 0.0, pit_y)
}

// The wall beside the pins, on the left if `side` is -1 and on the right if it's 1.
fn paint_side_wall(pen: CanvasRenderingContext2D, camera: Camera, middle: F64, side: F64) {
  inner = wall_outline(camera, middle + side * wall_x)
  outer = wall_outline(camera, middle + side * lane_pitch / 2.0)
  pen.fill_style = "#171a2e"
  polygon(pen, inner + [camera.see(Vector { x: middle + side * wall_x, y: back_y })])
  pen.fill_style = "#454c73"
  polygon(pen, inner + outer.reversed())
}

// Up the front of a side wall, and along its top.
fn wall_outline(camera: Camera, x: F64) -> List<Point> {
  (front, back) = (Vector { x, y: 700.0 }, Vector { x, y: back_y })
  [camera.see(front), camera.see(front, z: 13.0), camera.see(back, z: opening_height)]
}

// Dims the lanes on either side, so that the eye stays on this one.
pub fn paint_shadows(pen: CanvasRenderingContext2D, camera: Camera) {
  pen.fill_style = "rgb(7 8 20 / 0.72)"
  for side in [-1.0, 1.0] {
    (inner, outer) = (side * lane_pitch / 2.0, side * lane_pitch * 4.0)
    far_corner = camera.see(Vector { x: outer, y: back_y }, z: opening_height)
    near_corners = [camera.see(Vector { x: outer }), camera.see(Vector { x: inner })]
    polygon(pen, wall_outline(camera, inner) + [far_corner] + near_corners)
  }
}

// The floor before the foul line, with every fifth board numbered.
pub fn paint_approach(pen: CanvasRenderingContext2D, camera: Camera) {
  line = camera.see(Vector {})
  pen.fill_style = "#1a1526"
  pen.fill_rect(0, line.y, camera.width, camera.height)
  pen.fill_style = "#ff6b57"
  pen.fill_rect(line.x - half_width * line.scale, line.y, 2.0 * half_width * line.scale, 2)

  pen.fill_style = "#b9b3cc"
  pen.font = "600 {number_size(camera)}px system-ui, sans-serif"
  pen.text_align = :center
  for board in 5..=35 by 5 {
    place = number_place(camera, board)
    pen.fill_text("{board}", place.x, place.y)
  }
}

// The size of the boards' numbers in pixels, which is smaller where they'd run together. Two digits
// of a wide font take 1.4 times their size.
fn number_size(camera: Camera) -> F64 {
  pitch = 5.0 * lane.board_width * Camera(camera.width, camera.height, 0.0).see(Vector {}).scale
  min(12.0, pitch / 1.6)
}

// The middle of the baseline of a board's number, which keeps its distance under the foul line.
fn number_place(camera: Camera, board: Int) -> Point {
  // A short canvas has little room below the line while the player aims.
  room = camera.height - Camera(camera.width, camera.height, 0.0).see(Vector {}).y
  foot = camera.see(Vector { x: lane.x_of(F64(board)) })
  Point { ..foot, y: foot.y + min(19.0, room - 2.0) }
}

test "a number is in view while aiming, and stays just under its own board as the camera moves" {
  (width, height) = (each(220.0, 304.0, 917.0), each(192.0, 224.0, 272.0, 612.0))
  for board in 5..=35 by 5 {
    expect number_place(Camera(width, height, 0.0), board).y < height
    for percent in 0..=100 {
      camera = Camera(width, height, F64(percent) / 100.0)
      (place, line) = (number_place(camera, board), camera.see(Vector {}))

      // The digits are 9 pixels tall, and the foul line is 2.
      expect 11.0 < place.y - line.y < 20.0
      expect lane.nearest_board(camera.place_at(place.x, line.y).x) == board
    }
  }
}
