import ./helpers { block, cell }
import ./vector { middle_of }

type Near = Int where 0 <= it <= 12

// The line is followed as it's drawn. With this many steps, none lands right on a cell's side.
fn cells_drawn_over(from: Cell, to: Cell) -> Set<Cell> {
  Set.of(List.filled_by(998, step => {
    middle_of(from).toward(middle_of(to), F64(step) / 997.0).cell() else panic("off the table")
  }))
}

test "a wall on any cell that a line is drawn over blocks it" (column: Near, row: Near) {
  (from, to) = (cell(6, 6), cell(column, row))
  drawn = cells_drawn_over(from, to)
  for wall in drawn {
    if wall != from { expect not is_in_sight(from, to, Region.of([wall])) }
  }
}

test "a line doesn't slip between two walls that meet at a corner" {
  (across, down) = (each(-1, 1), each(-1, 1))
  walls = Region.of([cell(6 + across, 6), cell(6, 6 + down)])
  expect not is_in_sight(cell(6, 6), cell(6 + 3 * across, 6 + 3 * down), walls)
}

test "walls all round a line don't block it" {
  (from, to) = (cell(6, 6), each(cell(6, 0), cell(12, 6), cell(1, 8), cell(9, 12)))
  drawn = cells_drawn_over(from, to)
  expect is_in_sight(from, to, Region.of(block(0, 0, 13, 13).filter(it => not drawn.has(it))))
}
