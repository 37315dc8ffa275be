// The lane from above with its oil made visible. It's drawn far wider than life, to show each
// board.
import browser
import math { tau }
import /site/src/rules/ball { Run }
import /site/src/rules/game { Delivery }
import /site/src/rules/lane { boards, feet }
import /site/src/rules/oil { Oil }
import /site/src/rules/pin
import /site/src/rules/vector { Vector }
import ./camera { mix }
import ./colors
import ./surface { Surface }

pub table Layer | label: Str {
  change        | "What changed"
  amount        | "All the oil"
}

// The legend in review.css has these colors too.
data Color { red: F64, green: F64, blue: F64 }
const bare = Color { red: 30.0, green: 33.0, blue: 60.0 }
const lifted = Color { red: 255.0, green: 150.0, blue: 50.0 }
const oily = Color { red: 110.0, green: 140.0, blue: 255.0 }

// A change of this many drops gets the full color.
const biggest_change = 500.0

fn Layer.color(self, drops: Int, fresh_drops: Int) -> Text {
  change = F64((drops - fresh_drops).abs()) / biggest_change
  match self {
    :amount => tint(oily, F64(drops) / F64(oil.full_coat))
    :change if drops < fresh_drops => tint(lifted, change.pow(0.8))

    // A smear is thin, but matters a lot on a dry board, so its color comes up faster.
    :change => tint(oily, change.pow(0.4))
  }
}

fn tint(full: Color, strength: F64) -> Text {
  channels = [(bare.red, full.red), (bare.green, full.green), (bare.blue, full.blue)]
  "rgb({channels.map(((from, to)) => mix(from, to, min(strength, 1.0)).to_fixed(0)).join(" ")})"
}

// The part of a canvas that the sixty feet fill, with the foul line at its bottom.
pub data Plot { left: F64, top: F64, width: F64, height: F64 }

// This leaves room for the pins above, and for the labels.
pub fn Plot.within(width: F64, height: F64) -> Plot {
  Plot { left: 40.0, top: 72.0, width: width - 56.0, height: height - 98.0 }
}

pub fn Plot.at(self, place: Vector) -> (F64, F64) {
  (
    @left + @width * (place.x / lane.half_width + 1.0) / 2.0,
    @top + @height * (1.0 - place.y / lane.head_pin_y),
  )
}

// The pins stand above the plot, with their rows spread out enough to tell apart.
pub fn Plot.pin_at(self, number: pin.Number) -> (F64, F64) {
  spot = pin.spot(number)
  (@at(spot).0, @top - 11.0 - (spot.y - lane.head_pin_y) * 1.55)
}

pub data OilMap { delivery: Delivery, fresh: Frozen<Oil>, layer: Layer }

pub fn OilMap.paint_thumbnail(self, surface: Surface) {
  Surface { pen, width, height } = surface
  @paint_oil(pen, Plot { left: 0.0, top: 0.0, width, height })
}

pub fn OilMap.paint(self, surface: Surface) {
  (pen, plot) = (surface.pen, Plot.within(surface.width, surface.height))
  pen.clear_rect(0, 0, surface.width, surface.height)
  @paint_oil(pen, plot)
  paint_labels(pen, plot)
  @paint_pins(pen, plot)

  follow(pen, plot, Run.of(@delivery.shot, @delivery.oil))
  stroke(pen, "#0b0c1c", 6.5, [])
  stroke(pen, colors.of(@delivery.bowler, 64), 3.5, [])
  follow(pen, plot, Run.of(@delivery.shot, @fresh))
  stroke(pen, "#ffffff", 3.0, [0.1, 7.0])
}

fn OilMap.paint_oil(self, pen: CanvasRenderingContext2D, plot: Plot) {
  (across, along) = (plot.width / F64(boards), plot.height / F64(feet))
  for foot in 0..feet {
    for board in 1..=boards {
      pen.fill_style = @layer.color(@delivery.oil.at(foot, board), @fresh.at(foot, board))

      // Whole pixels, rounded outward, leave no seams between the squares.
      x = (plot.left + F64(boards - board) * across).floor()
      y = (plot.top + F64(feet - 1 - foot) * along).floor()
      pen.fill_rect(x, y, across.ceil(), along.ceil())
    }
  }
}

fn paint_labels(pen: CanvasRenderingContext2D, plot: Plot) {
  pen.fill_style = "#a9aecb"
  pen.font = "11px system-ui, sans-serif"
  pen.text_align = :center
  for board in 5..=35 by 5 {
    (x, y) = plot.at(Vector { x: lane.x_of(F64(board)) })
    pen.fill_text("{board}", x, y + 17.0)
  }

  pen.text_align = :right
  for foot in 0..=feet by 15 {
    pen.fill_text("{foot} ft", plot.left - 6.0, plot.at(Vector { y: F64(foot) * 12.0 }).1 + 4.0)
  }
}

// A pin that stayed up is solid, and one that this ball felled is a ring.
fn OilMap.paint_pins(self, pen: CanvasRenderingContext2D, plot: Plot) {
  pen.fill_style = "#fffdf6"
  for it in @delivery.rack {
    (x, y) = plot.pin_at(it.number)
    pen.begin_path()
    pen.arc(x, y, 7, 0, tau)
    if @delivery.left.has(it.number) { pen.fill() } else { stroke(pen, "#6c73a3", 1.5, []) }
  }
}

fn follow(pen: CanvasRenderingContext2D, plot: Plot, run: Run) {
  pen.begin_path()
  for place in run.path() {
    (x, y) = plot.at(place)
    pen.line_to(x, y)
  }
}

fn stroke(pen: CanvasRenderingContext2D, color: Str, width: F64, dashes: [F64]) {
  pen.stroke_style = color
  pen.line_width = width
  pen.line_cap = :round
  pen.set_line_dash(dashes)
  pen.stroke()
}
