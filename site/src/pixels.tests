// Finds where things show on the lane's canvas while the player aims, and reads their colors.
import test_tabs { BoundingBox, BrowserTab, TestColor, css }
import ./draw/camera { Camera, Point }
import ./rules/lane
import ./rules/vector { Vector }

pub const canvas = "#lane"

// The canvas's place on the page, and the camera that paints it.
pub data LaneView { box: BoundingBox, camera: Camera }

pub fn lane_view(tab: BrowserTab) -> LaneView {
  box = tab.bounding_box(css(canvas))
  LaneView { box, camera: Camera(box.width, box.height, 0.0) }
}

// Where a place that's `z` inches up shows, in pixels from the canvas's corner.
pub fn pixel_of(tab: BrowserTab, place: Vector, z: F64 = 0.0) -> Point {
  lane_view(tab).camera.see(place, z: z)
}

pub fn color_of(tab: BrowserTab, place: Vector, z: F64 = 0.0) -> TestColor {
  pixel = pixel_of(tab, place, z: z)
  tab.color_at(css(canvas), pixel.x, pixel.y)
}

// A square on the page that reaches this many inches each way from a place that's `z` inches up.
pub fn LaneView.box_around(self, place: Vector, z: F64, inches: F64) -> BoundingBox {
  point = @camera.see(place, z: z)
  reach = inches * point.scale
  (x, y) = (@box.x + point.x - reach, @box.y + point.y - reach)
  BoundingBox { x, y, width: 2.0 * reach, height: 2.0 * reach }
}

pub const numbered_boards: List<Int> = [5, 10, 15, 20, 25, 30, 35]

// Where a board meets the foul line.
pub fn LaneView.foot_of(self, board: Int) -> Point {
  @camera.see(Vector { x: lane.x_of(F64(board)) })
}

// Whether the pale lilac of a board's number is near a pixel. The wood has more red than blue, and
// the ball's trail more green than red.
pub fn has_ink_near(tab: BrowserTab, x: F64, y: F64) -> Bool {
  List
    .filled_by(13, step => tab.color_at(css(canvas), x + F64(step - 6), y))
    .any(color => color.b > color.r > color.g > 110)
}

// The boards whose numbers show under the foul line, for a camera that's back there.
pub fn numbers_under_foul_line(tab: BrowserTab) -> List<Int> {
  stage = lane_view(tab)
  numbered_boards.filter(board => {
    foot = stage.foot_of(board)
    has_ink_near(tab, foot.x, foot.y + 12.0)
  })
}
