// Whether a straight line between the middles of two cells keeps clear of the walls.
import ./grid { Cell, Region, cell_at, column_of, row_of }

spec fn is_between(middle: Int, one_end: Int, other_end: Int) -> Bool {
  min(one_end, other_end) <= middle <= max(one_end, other_end)
}

// A line goes `width` cells across and `height` down. This is whether it goes through the cell
// that's `columns` across from its start and `rows` down, by how far that's off to one side. Where
// it goes exactly through a corner, one of the two cells beside it counts as well. So a line can't
// slip between two walls that meet there.
spec fn is_crossed(columns: Int, rows: Int, width: Int, height: Int) -> Bool {
  -(width + height) <= 2 * (columns * height - rows * width) < width + height
}

pub spec fn is_on_line(cell: Cell, from: Cell, to: Cell) -> Bool {
  is_between(column_of(cell), column_of(from), column_of(to))
    and is_between(row_of(cell), row_of(from), row_of(to))
    and is_crossed(
      (column_of(cell) - column_of(from)).abs(),
      (row_of(cell) - row_of(from)).abs(),
      (column_of(to) - column_of(from)).abs(),
      (row_of(to) - row_of(from)).abs(),
    )
}

pub spec fn is_clear_line(from: Cell, to: Cell, walls: Region) -> Bool {
  every cell: Cell {
    if is_on_line(cell, from, to) { not walls.has(cell) }
  }
}

spec fn steps_between(a: Cell, b: Cell) -> Int {
  (column_of(a) - column_of(b)).abs() + (row_of(a) - row_of(b)).abs()
}

// This steps a side at a time, so that it can't slip between two cells that meet at a corner.
pub fn is_in_sight(from: Cell, to: Cell, walls: Region) -> Bool {
  claim if not walls.has(from) { result == is_clear_line(from, to, walls) }

  (across, down) = (column_of(to) - column_of(from), row_of(to) - row_of(from))
  (width, height) = (across.abs(), down.abs())
  var columns = 0, rows = 0
  while columns < width or rows < height {
    invariant width + height == 0 or is_crossed(columns, rows, width, height)

    // All of the line that's been walked so far is clear.
    invariant every cell: Cell {
      if is_on_line(cell, from, to) and steps_between(from, cell) <= columns + rows {
        cell == from or not walls.has(cell)
      }
    }

    if (2 * columns + 1) * height < (2 * rows + 1) * width { columns += 1 } else { rows += 1 }
    (column, row) = (column_of(from) + columns * across.sign(), row_of(from) + rows * down.sign())
    prove cell_at(column, row) is some(cell) and is_on_line(cell, from, to)
    if walls.has_place(column, row) { return false }

    // The cell that was just looked at is the only one of the line's at this distance.
    prove every cell: Cell {
      if is_on_line(cell, from, to) and steps_between(from, cell) == columns + rows {
        column_of(cell) == column and row_of(cell) == row
      }
    } by {
      one_cell_for_each_step(
        columns,
        rows,
        (column_of(cell) - column_of(from)).abs(),
        (row_of(cell) - row_of(from)).abs(),
        width,
        height,
      )
    }
  }

  true
}

// Of the cells that are a given number of steps from its start, a line has only one.
proof fn one_cell_for_each_step(
  columns: Int,
  rows: Int,
  other_columns: Int,
  other_rows: Int,
  width: Int,
  height: Int,
) {
  require width >= 0 and height >= 0
  claim if is_crossed(columns, rows, width, height)
      and is_crossed(other_columns, other_rows, width, height)
      and columns + rows == other_columns + other_rows {
    columns == other_columns
  }
}
