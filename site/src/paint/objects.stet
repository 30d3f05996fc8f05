// Paints objects, lit from the top left however they're turned.
import browser
import ../objects/design { Design, Glaze }
import ../objects/shape { Part, Shape, Tone }
import ./strokes { Pen, fill, pen_of_size, polygon, stroke }

const thumbnail_pixels = 168

fn color_of(tone: Tone, glaze: Glaze) -> Str {
  match tone {
    :body => glaze.body
    :accent => glaze.accent
    :gold => "#e6bd62"
    :steel => "#c9d2da"
    :cream => "#f4ead2"
    :dark => "#4a3426"
  }
}

pub fn paint_shape(pen: Pen, shape: Shape, glaze: Glaze) {
  for part in shape.parts { paint_part(pen, part, glaze) }
}

fn paint_part(pen: Pen, part: Part, glaze: Glaze) {
  path = polygon(part.outline)
  fill(pen, path, color_of(part.tone, glaze))
  pen.save()
  pen.clip(path, :nonzero)
  for mark in part.marks { fill(pen, polygon(mark.outline), color_of(mark.tone, glaze)) }
  paint_rim(pen, path, -2.4, "rgb(20 16 50 / 0.2)")
  paint_rim(pen, path, 0.9, "rgb(255 255 255 / 0.32)")
  pen.restore()
}

// Tints whatever a copy of the path doesn't cover once it's been moved down and to the right.
fn paint_rim(pen: Pen, path: Path2D, shift: F64, color: Str) {
  outside = Path2D()
  outside.rect(-400, -400, 1200, 1200)
  outside.add_path(path, e: shift, f: shift)
  pen.fill_style = color
  pen.fill(outside, :evenodd)
}

// Fills a small canvas with one upright object.
pub fn paint_thumbnail(canvas: HTMLCanvasElement, design: Design) {
  shape = design.shape()
  extent = shape.bounds().extent()
  units = max(max(extent.x, extent.y), 84.0) + 4.0
  pen = pen_of_size(canvas, thumbnail_pixels, units) else return
  pen.translate(units / 2.0, units / 2.0)
  paint_shape(pen, shape, design.glaze())
}
