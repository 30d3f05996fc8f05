// Paints the table with its colors reversed: the objects go dark, and the gap is lit.
import browser
import ../outline { Bounds, smooth }
import ../portrait { Portrait }
import ../vector { Vector }
import ./cloth { paint_ground }
import ./strokes { Pen, circle, fill, line_through, polygon, polygons, stroke }

const ink = "#2a1c2b"
const skin = "#f6ecd6"

// How far the reversal has got. Each of these goes from 0 to 1.
pub data Reversal { light: F64 = 1.0, step: F64 = 1.0, features: F64 = 1.0, openness: F64 = 1.0 }

// The colors reverse, the face steps forward, and then its eye opens. After that it blinks.
pub fn Reversal.at(seconds: F64) -> Reversal {
  since_blink = (seconds - 1.0).floor_mod(4.5)
  blink = eased(since_blink, 4.2, 4.32) - eased(since_blink, 4.36, 4.5)
  Reversal {
    light: eased(seconds, 0.0, 0.6),
    step: eased(seconds, 0.4, 1.3),
    features: eased(seconds, 0.9, 1.4),
    openness: eased(seconds, 1.4, 1.7) - (if seconds > 2.0 { blink } else { 0.0 }),
  }
}

fn eased(seconds: F64, from: F64, to: F64) -> F64 {
  share = ((seconds - from) / (to - from)).clamp(0.0, 1.0)
  share * share * (3.0 - 2.0 * share)
}

pub fn paint_portrait(pen: Pen, portrait: Portrait, reversal: Reversal = Reversal {}) {
  pen.save()
  pen.global_alpha = reversal.light
  paint_ground(pen, portrait.backdrop.middle, portrait.backdrop.rim)
  for outline in portrait.object_outlines { fill(pen, polygon(outline), ink) }

  // The face grows about its own middle, so that it stays on its hole.
  (growth, middle) = (0.035 * reversal.step, Bounds.of(portrait.gap_outlines).center())
  pen.translate(-growth * middle.x, -growth * middle.y)
  pen.scale(1.0 + growth, 1.0 + growth)
  path = polygons(portrait.gap_outlines)
  paint_shadow(pen, path, reversal.step * 3.0)
  fill(pen, path, skin)
  pen.clip(path, :nonzero)
  pen.global_alpha = reversal.features
  paint_cheek(pen, portrait)
  paint_eye(pen, portrait, reversal.openness)
  paint_line(pen, portrait, [(-11, -10), (-1, -13.5), (9, -11)], 1.7)
  paint_line(pen, portrait, [(-42, 9), (-49, 5), (-53, 13), (-48, 24), (-42, 26)], 1.1)
  pen.restore()
}

fn paint_shadow(pen: Pen, path: Path2D, height: F64) {
  pen.save()
  pen.translate(height * 0.7, height)
  fill(pen, path, "rgb(10 4 12 / 0.45)")
  pen.restore()
}

fn paint_cheek(pen: Pen, portrait: Portrait) {
  (center, radius) = (portrait.from_eye(-6.0, 28.0), 17.0 * portrait.scale)
  blush = pen.create_radial_gradient(center.x, center.y, 0, center.x, center.y, radius)
  blush.add_color_stop(0, "rgb(226 120 104 / 0.4)")
  blush.add_color_stop(1, "rgb(226 120 104 / 0)")
  pen.fill_style = blush
  pen.fill(circle(center, radius), :nonzero)
}

fn paint_eye(pen: Pen, portrait: Portrait, openness: F64) {
  lid = 2.6 - 6.4 * openness
  upper = [(-8.0, 0.6), (-0.5, lid), (6.0, lid * 0.55 + 0.8)]
  opening = polygon(curve(portrait, upper) + curve(portrait, [(4.8, 2.4), (-1, 2.7), (-8, 0.6)]))
  pen.save()
  pen.clip(opening, :nonzero)
  fill(pen, opening, "white")
  fill(pen, circle(portrait.from_eye(2.0, -0.5), 3.3 * portrait.scale), ink)
  fill(pen, circle(portrait.from_eye(2.9, -1.3), 0.8 * portrait.scale), "white")
  pen.restore()
  paint_line(pen, portrait, upper, 1.3)
}

fn paint_line(pen: Pen, portrait: Portrait, points: [(F64, F64)], width: F64) {
  stroke(pen, line_through(curve(portrait, points)), ink, width * portrait.scale)
}

fn curve(portrait: Portrait, points: [(F64, F64)]) -> List<Vector> {
  smooth(points.map(((forward, down)) => portrait.from_eye(forward, down)))
}
