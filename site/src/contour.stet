// Turns a gap's cells into smooth outlines to draw.
import ./grid { Cell, Region, column_of, row_of }
import ./outline { Outline }
import ./vector { Vector, xy }

const smoothing_passes = 4

// One side of a cell, named by the way that you'd walk along it with the cell on your right.
data Edge { column: Int, row: Int, across: Int = 1, down: Int = 0 }

// The first is the outside, and any others go round objects that lie within the gap.
pub fn contours(gap: [Cell]) -> List<Outline> {
  region = Region.of(gap)
  var outlines = List<Outline>(), walked = Set<Edge>()
  for cell in gap.filter(it => not region.has_place(column_of(it), row_of(it) - 1)).sorted() {
    var edge = Edge { column: column_of(cell), row: row_of(cell) }, points = List<Vector>()
    while not walked.has(edge) {
      walked.add(edge)
      points.push(edge.middle())
      edge = edge.next(region)
    }

    if not points.is_empty() { outlines.push(softened(points)) }
  }

  outlines
}

fn Edge.middle(self) -> Vector {
  xy(F64(@column) + 0.5 + F64(@down) / 2.0, F64(@row) + 0.5 - F64(@across) / 2.0)
}

fn Edge.next(self, region: Region) -> Edge {
  ahead = Edge { ..self, column: @column + @across, row: @row + @down }
  if not region.has_place(ahead.column, ahead.row) {
    return Edge { ..self, across: -@down, down: @across }
  }

  left = Edge {
    column: ahead.column + @down,
    row: ahead.row - @across,
    across: @down,
    down: -@across,
  }

  if region.has_place(left.column, left.row) { left } else { ahead }
}

fn softened(take points: List<Vector>) -> Outline {
  for _ in 0..smoothing_passes {
    size = points.size
    points = List.filled_by(size, i => {
      (points[(i + size - 1) % size] + points[i] * 2.0 + points[(i + 1) % size]) / 4.0
    })
  }

  points
}
