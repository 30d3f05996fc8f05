// Finds the cells that outlines cover. A cell counts if any part of it is covered, so two shapes
// that have no cell in common can't overlap even slightly.
import ./grid { Cell, side }
import ./outline { Bounds, Outline, lie_on_table, winding_area }
import ./vector { Vector }

// The rectangle of cells around the outlines. `windings` is how the number of outlines around a
// cell's middle differs from that of the cell to its left.
type Patch { left: Int, top: Int, width: Int, is_crossed: List<u8>, windings: List<i32> }

// The cells are in order. It's none if any part would be off the table.
pub fn footprint(outlines: [Outline]) -> List<Cell>? {
  claim (result is not none) == lie_on_table(outlines)

  Bounds { low, high } = Bounds.of(outlines)
  _ = try low.cell()
  _ = try high.cell()

  // The spare column takes the windings of the edges that are farthest right.
  (left, top) = (whole(low.x), whole(low.y))
  (width, height) = (whole(high.x) - left + 2, whole(high.y) - top + 1)
  var patch = Patch {
    left,
    top,
    width,
    is_crossed: List.filled(width * height, u8(0)),
    windings: List.filled(width * height, i32(0)),
  }

  for outline in outlines { patch.add_outline(outline) }
  patch.cells(height)
}

fn whole(coordinate: F64) -> Int { coordinate.floor().to_int_clamped(0, side) }

fn Patch.add_outline(edit self, outline: [Vector]) {
  // Every outline counts the same way round, or two would cancel out where they cross.
  sense: i32 = if winding_area(outline) < 0.0 { -1 } else { 1 }
  var from = outline.last() else return
  for to in outline {
    if from.y <= to.y { @add_edge(from, to, sense) } else { @add_edge(to, from, -sense) }
    from = to
  }
}

fn Patch.add_edge(edit self, upper: Vector, lower: Vector, winding: i32) {
  for row in whole(upper.y)..=whole(lower.y) {
    start = (row - @top) * @width - @left
    y = F64(row)
    enters = if y <= upper.y { upper.x } else { x_at(upper, lower, y) }
    leaves = if y + 1.0 >= lower.y { lower.x } else { x_at(upper, lower, y + 1.0) }
    for column in whole(min(enters, leaves))..=whole(max(enters, leaves)) {
      @is_crossed[start + column] = 1
    }

    if upper.y <= y + 0.5 < lower.y {
      @windings[start + whole(x_at(upper, lower, y + 0.5) + 0.5)] += winding
    }
  }
}

// The clamp stops a rounding error from straying past the edge's ends.
fn x_at(upper: Vector, lower: Vector, y: F64) -> F64 {
  x = upper.x + (lower.x - upper.x) * (y - upper.y) / (lower.y - upper.y)
  x.clamp(min(upper.x, lower.x), max(upper.x, lower.x))
}

fn Patch.cells(self, height: Int) -> List<Cell> {
  var cells = List<Cell>()
  for row in 0..height {
    var winding: i32 = 0
    for column in 0..@width {
      index = row * @width + column
      winding += @windings[index]
      if winding != 0 or @is_crossed[index] != 0 {
        cells.push((@top + row) * side + @left + column)
      }
    }
  }

  cells
}
