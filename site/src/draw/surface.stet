// A canvas that's ready to paint, measured in the page's pixels but as sharp as the screen.
import browser

pub data Surface { pen: CanvasRenderingContext2D, width: F64, height: F64 }

// A denser screen than this costs more to fill than it shows.
const most_pixels = 2.0

pub fn Surface.of(canvas: HTMLCanvasElement) -> Surface? {
  (width, height) = (F64(canvas.client_width), F64(canvas.client_height))
  if width == 0.0 or height == 0.0 { return none }
  ratio = min(window.device_pixel_ratio, most_pixels)
  (across, down) = ((width * ratio).round(), (height * ratio).round())
  if F64(canvas.width) != across or F64(canvas.height) != down {
    canvas.width = across
    canvas.height = down
  }

  pen = try canvas.get_context("2d")
  pen.set_transform(ratio, 0, 0, ratio, 0, 0)
  Surface { pen, width, height }
}
