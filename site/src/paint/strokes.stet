// Small helpers for drawing on a canvas.
import browser
import math
import ../outline { Outline }
import ../vector { Vector }

pub type Pen = CanvasRenderingContext2D

// Clears a square canvas, and returns a pen that measures it as `units` across. The canvas gets a
// pixel for each of the screen's, so that it's sharp at any size.
pub fn fresh_pen(canvas: HTMLCanvasElement, units: F64) -> Pen? {
  pixels = (F64(canvas.client_width) * window.device_pixel_ratio).round().to_int_clamped(1, 2400)
  pen_of_size(canvas, pixels, units)
}

pub fn pen_of_size(canvas: HTMLCanvasElement, pixels: Int, units: F64) -> Pen? {
  if canvas.width != pixels or canvas.height != pixels {
    canvas.width = pixels
    canvas.height = pixels
  }

  pen = try canvas.get_context("2d")
  pen.reset_transform()
  pen.clear_rect(0, 0, pixels, pixels)
  pen.scale(F64(pixels) / units, F64(pixels) / units)
  pen.line_join = :round
  pen.line_cap = :round
  pen
}

pub fn line_through(points: [Vector]) -> Path2D {
  path = Path2D()
  for point in points { path.line_to(point.x, point.y) }
  path
}

pub fn polygon(points: [Vector]) -> Path2D {
  path = line_through(points)
  path.close_path()
  path
}

pub fn circle(center: Vector, radius: F64) -> Path2D {
  path = Path2D()
  path.arc(center.x, center.y, radius, 0, math.tau)
  path
}

pub fn fill(pen: Pen, path: Path2D, color: Str) {
  pen.fill_style = color
  pen.fill(path, :nonzero)
}

pub fn stroke(pen: Pen, path: Path2D, color: Str, width: F64) {
  pen.stroke_style = color
  pen.line_width = width
  pen.stroke(path)
}

pub fn polygons(outlines: [Outline]) -> Path2D {
  path = Path2D()
  for outline in outlines { path.add_path(polygon(outline)) }
  path
}
