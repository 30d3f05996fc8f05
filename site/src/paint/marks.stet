// Paints the marks that float above the objects.
import browser
import ../grid { Cell }
import ../leak { Leak }
import ../objects/shape { Shape }
import ../piece { Piece }
import ../vector { heading, middle_of, xy }
import ./strokes { Pen, circle, fill, line_through, polygon, polygons, stroke }

const leak_color = "#ff9d5c"
const chalk = "#dfe6ff"
const bead_spacing = 6.0

// Beads run along the route, from the eye to the table's edge.
pub fn paint_leak(pen: Pen, leak: Leak, seconds: F64) {
  path = line_through(leak.bends.map(cell => middle_of(cell)))
  stroke(pen, path, "rgb(255 157 92 / 0.2)", 4.0)
  stroke(pen, path, leak_color, 0.7)
  pen.save()
  pen.set_line_dash([0.01, bead_spacing])
  pen.line_dash_offset = -(seconds * 14.0).floor_mod(bead_spacing)
  stroke(pen, path, "#ffd9b8", 2.2)
  pen.restore()

  pinch = leak.pinch else return
  (from, to) = (middle_of(pinch.one_side), middle_of(pinch.other_side))
  radius = (to - from).length() / 2.0 + 5.0 + (seconds * 4.0).sin()
  stroke(pen, circle(from.toward(to, 0.5), radius), leak_color, 0.9)
}

pub fn paint_eye_mark(pen: Pen, eye: Cell) {
  center = middle_of(eye)
  lids = Path2D()
  lids.move_to(center.x - 7.0, center.y)
  lids.quadratic_curve_to(center.x, center.y - 7.5, center.x + 7.0, center.y)
  lids.quadratic_curve_to(center.x, center.y + 7.5, center.x - 7.0, center.y)
  fill(pen, lids, "#161c33")
  stroke(pen, lids, chalk, 0.8)
  fill(pen, circle(center, 2.2), chalk)
}

// `pixel` is the size of one of the screen's, since a knob has to suit a finger on any table.
pub fn paint_knob(pen: Pen, piece: Piece, pixel: F64) {
  knob = piece.knob()
  pen.save()
  pen.set_line_dash([2.0 * pixel, 5.0 * pixel])
  stroke(pen, line_through([piece.pose.center(), knob]), "rgb(255 255 255 / 0.8)", 1.5 * pixel)
  pen.restore()
  fill(pen, circle(piece.pose.center(), 3.0 * pixel), "white")
  fill(pen, circle(knob, 13.0 * pixel), "#f6ecd6")

  arc = List.filled_by(15, i => knob + heading(F64(i) * 20.0 + 20.0) * (6.5 * pixel))
  tip = arc[14] + xy(2.0, 1.2) * pixel
  arrowhead = [tip + xy(0.4, -4.6) * pixel, tip, tip + xy(-4.6, 0.4) * pixel]
  stroke(pen, line_through(arc), "#161c33", 1.8 * pixel)
  stroke(pen, line_through(arrowhead), "#161c33", 1.8 * pixel)
}

pub fn paint_gold_outline(pen: Pen, shape: Shape) {
  // Rubbing out the parts afterward leaves just the line around them all.
  path = polygons(shape.outlines())
  stroke(pen, path, "#f2cd78", 1.6)
  pen.save()
  pen.global_composite_operation = :destination_out
  for part in shape.parts { fill(pen, polygon(part.outline), "black") }
  pen.restore()
  for part in shape.parts { fill(pen, polygon(part.outline), "rgb(242 205 120 / 0.14)") }
}
