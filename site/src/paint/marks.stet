// Paints the marks that float above the objects.
import browser
import ../grid { Cell }
import ../leak { Leak }
import ../vector { Vector, middle_of }
import ./strokes { Pen, circle, fill, line_through, stroke }

const leak_color = "#ff9d5c"
const chalk = "#dfe6ff"
const bead_spacing = 6.0

// Beads run along the route, from the eye to the table's edge.
pub fn paint_leak(pen: Pen, leak: Leak, seconds: F64) {
  path = line_through(leak.bends.map(cell => middle_of(cell)))
  stroke(pen, path, "rgb(255 157 92 / 0.2)", 4.0)
  stroke(pen, path, leak_color, 0.7)
  pen.save()
  pen.set_line_dash([0.01, bead_spacing])
  pen.line_dash_offset = -(seconds * 14.0).floor_mod(bead_spacing)
  stroke(pen, path, "#ffd9b8", 2.2)
  pen.restore()

  pinch = leak.pinch else return
  (from, to) = (middle_of(pinch.one_side), middle_of(pinch.other_side))
  radius = (to - from).length() / 2.0 + 5.0 + (seconds * 4.0).sin()
  stroke(pen, circle(from.toward(to, 0.5), radius), leak_color, 0.9)
}

pub fn paint_eye_mark(pen: Pen, eye: Cell) {
  center = middle_of(eye)
  lids = Path2D()
  lids.move_to(center.x - 7.0, center.y)
  lids.quadratic_curve_to(center.x, center.y - 7.5, center.x + 7.0, center.y)
  lids.quadratic_curve_to(center.x, center.y + 7.5, center.x - 7.0, center.y)
  fill(pen, lids, "#161c33")
  stroke(pen, lids, chalk, 0.8)
  fill(pen, circle(center, 2.2), chalk)
}
