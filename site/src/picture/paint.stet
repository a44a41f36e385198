// Short names for the canvas calls that every drawing uses. Lengths are in squares of the house.
import browser
import math { tau }
import ../rules/grid { Spot }
import ./space { Point, middle }

pub type Pen = CanvasRenderingContext2D

// Draws with the origin moved to `at`, and then puts the pen back as it was.
pub fn placed(pen: Pen, at: Point, draw: fn(), angle: F64 = 0.0, size: F64 = 1.0) {
  pen.save()
  pen.translate(at.x, at.y)
  pen.rotate(angle)
  pen.scale(size, size)
  draw()
  pen.restore()
}

// `outline` is an SVG path.
pub fn fill(pen: Pen, color: Str, outline: Str) {
  pen.fill_style = color
  pen.fill(Path2D(outline))
}

pub fn stroke(pen: Pen, color: Str, width: F64, outline: Str) {
  pen.stroke_style = color
  pen.line_width = width
  pen.stroke(Path2D(outline))
}

pub fn disc(pen: Pen, color: Str, x: F64, y: F64, radius: F64) {
  pen.fill_style = color
  pen.begin_path()
  pen.arc(x, y, radius, 0, tau)
  pen.fill()
}

// A pool of warm light around the origin.
pub fn glow(pen: Pen, radius: F64, strength: F64) {
  light = pen.create_radial_gradient(0, 0, 0, 0, 0, radius)
  light.add_color_stop(0, "rgb(255 226 150 / {strength})")
  light.add_color_stop(1, "rgb(255 226 150 / 0)")
  pen.fill_style = light
  pen.fill_rect(-radius, -radius, 2.0 * radius, 2.0 * radius)
}

// The outline of a square that reaches `reach` from its center on every side.
pub fn square(center: Point, reach: F64) -> Text {
  "M{center.x - reach} {center.y - reach}h{2.0 * reach}v{2.0 * reach}h{-2.0 * reach}z"
}

pub fn squares(spots: [Spot], reach: F64 = 0.5) -> Text {
  spots.map(spot => square(middle(spot), reach)).join("")
}
