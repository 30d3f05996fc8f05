// Paints what lies on the table: the target, the gap if it's closed, and the objects.
import browser
import ../contour { contours }
import ../grid { Cell, side }
import ../objects/shape { Shape }
import ../outline { Outline }
import ../board { Board }
import ../piece { Piece }
import ./objects { paint_shape }
import ./strokes { Pen, fill, polygon, polygons, stroke }

pub fn paint_cloth(pen: Pen, board: Board, target: [Outline], gap: [Cell], selected: Piece?) {
  paint_ground(pen, "#232c4a", "#161c33")
  if not gap.is_empty() { fill(pen, polygons(contours(gap)), "#0a0d1a") }
  if not target.is_empty() { paint_target(pen, target) }

  pieces = board.pieces.values()
  shapes = pieces.map(piece => piece.shape())
  for shape in shapes { paint_shadow(pen, shape) }
  if selected is some(piece) { paint_halo(pen, piece.shape()) }
  for i, shape in shapes { paint_shape(pen, shape, pieces[i].design.glaze()) }
}

pub fn paint_ground(pen: Pen, middle: Str, rim: Str) {
  glow = pen.create_radial_gradient(side / 2, side / 2, 40, side / 2, side / 2, side * 3 / 4)
  glow.add_color_stop(0, middle)
  glow.add_color_stop(1, rim)
  pen.fill_style = glow
  pen.fill_rect(0, 0, side, side)
}

// It's drawn like tailor's chalk.
fn paint_target(pen: Pen, outlines: [Outline]) {
  path = polygons(outlines)
  fill(pen, path, "rgb(190 205 255 / 0.07)")
  pen.save()
  pen.set_line_dash([2.2, 2.0])
  stroke(pen, path, "rgb(214 224 255 / 0.7)", 0.6)
  pen.restore()
}

fn paint_shadow(pen: Pen, shape: Shape) {
  pen.save()
  pen.translate(0.9, 1.3)
  for part in shape.parts { fill(pen, polygon(part.outline), "#0c1020") }
  pen.restore()
}

fn paint_halo(pen: Pen, shape: Shape) {
  stroke(pen, polygons(shape.outlines()), "rgb(255 255 255 / 0.16)", 4.0)
  stroke(pen, polygons(shape.outlines()), "white", 1.1)
}
