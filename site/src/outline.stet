// Builds the outlines that objects and faces are made of.
import ./vector { Vector, heading, xy }

// A polygon, whose last point joins its first.
pub type Outline = List<Vector>

// Pieces of this length, in cells, look like a curve at any size that the page is drawn.
const piece_length = 1.6

// A curve through each of the points. To get a corner, join two curves.
pub fn smooth(points: [Vector]) -> List<Vector> {
  var curve = List<Vector>()
  last = points.size - 1
  for i in 0..last {
    (from, to) = (points[i], points[i + 1])
    span = (to - from).length()
    leaving = from + tangent_at(points, i) * (span / 3.0)
    arriving = to - tangent_at(points, i + 1) * (span / 3.0)
    pieces = (span / piece_length).ceil().to_int_clamped(1, 100)
    for piece in 0..pieces {
      curve.push(bezier(from, leaving, arriving, to, F64(piece) / F64(pieces)))
    }
  }

  curve.push(points[last])
  curve
}

// At an end, this mirrors the next point's direction, so that the curve ends in an arc.
fn tangent_at(points: [Vector], i: Int) -> Vector {
  direction = direction_at(points, i)
  if 0 < i < points.size - 1 { return direction }
  inner = direction_at(points, if i == 0 { 1 } else { i - 1 })
  direction * (2.0 * (direction.x * inner.x + direction.y * inner.y)) - inner
}

fn direction_at(points: [Vector], i: Int) -> Vector {
  before = points[i] - points[max(i - 1, 0)]
  after = points[min(i + 1, points.size - 1)] - points[i]
  (before.unit() + after.unit()).unit()
}

fn bezier(a: Vector, b: Vector, c: Vector, d: Vector, t: F64) -> Vector {
  u = 1.0 - t
  a * (u * u * u) + b * (3.0 * u * u * t) + c * (3.0 * u * t * t) + d * (t * t * t)
}

// What a lathe would make of a right-hand side, around the line x = 0.
pub fn turned(side: [Vector]) -> Outline { side + side.reversed().map(point => point.mirrored()) }

const unit_circle: List<Vector> = List.filled_by(37, i => heading(F64(i) * 10.0))

pub fn oval(center: Vector, across: F64, down: F64) -> Outline {
  unit_circle.map(point => center + xy(point.x * across, point.y * down))
}

pub fn disc(center: Vector, radius: F64) -> Outline { oval(center, radius, radius) }

// An oval with a hole in it. The sizes are those of its outside.
pub fn ring(center: Vector, across: F64, down: F64, thickness: F64) -> Outline {
  oval(center, across, down) + oval(center, across - thickness, down - thickness).reversed()
}

pub fn box(left: F64, top: F64, right: F64, bottom: F64) -> Outline {
  [xy(left, top), xy(right, top), xy(right, bottom), xy(left, bottom)]
}

// A bent rod through the points, whose thickness changes evenly from one end to the other.
pub fn tube(points: [Vector], first_width: F64, last_width: F64) -> Outline {
  spine = smooth(points)
  var left = List<Vector>(), right = List<Vector>()
  for i, point in spine {
    width = first_width + (last_width - first_width) * F64(i) / F64(spine.size - 1)
    outward = direction_at(spine, i).left() * (width / 2.0)
    left.push(point + outward)
    right.push(point - outward)
  }

  left + right.reversed()
}

// Twice the area inside, which is negative if the outline runs counterclockwise.
pub fn winding_area(outline: [Vector]) -> F64 {
  var area = 0.0
  var from = outline.last() else return 0.0
  for to in outline {
    area += from.x * to.y - to.x * from.y
    from = to
  }

  area
}

// There's at least one corner, and every corner is on the table.
pub spec fn lie_on_table(outlines: [Outline]) -> Bool {
  (any outline in outlines { outline.size > 0 })
    and (every outline in outlines {
      every point in outline { point.is_on_table() }
    })
}

pub data Bounds { low: Vector, high: Vector }

pub fn Bounds.of(outlines: [Outline]) -> Bounds {
  claim (result.low.is_on_table() and result.high.is_on_table()) == lie_on_table(outlines)

  var low = xy(F64.infinity(), F64.infinity()), high = -low
  for i, outline in outlines {
    invariant are_bounds_so_far(low, high, outlines[..i], [])

    for at, point in outline {
      invariant are_bounds_so_far(low, high, outlines[..i], outline[..at])

      low = xy(min(low.x, point.x), min(low.y, point.y))
      high = xy(max(high.x, point.x), max(high.y, point.y))
    }
  }

  Bounds { low, high }
}

// Once there's a point, the two corners are on the table just if every point so far is.
spec fn are_bounds_so_far(low: Vector, high: Vector, done: [Outline], begun: [Vector]) -> Bool {
  if begun.is_empty() and every outline in done { outline.is_empty() } {
    return low == xy(F64.infinity(), F64.infinity()) and high == -low
  }

  not (low.x > high.x or low.y > high.y)
    and (low.is_on_table() and high.is_on_table())
      == ((every point in begun { point.is_on_table() }) and every outline in done {
        every point in outline { point.is_on_table() }
      })
}

pub fn Bounds.center(self) -> Vector { @low.toward(@high, 0.5) }
pub fn Bounds.extent(self) -> Vector { @high - @low }
