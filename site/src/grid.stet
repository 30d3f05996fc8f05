// The table is a square of small cells, and every rule is decided on those.

pub const side = 300
pub const cell_count = 90_000

// Cells are numbered row by row, from the top left.
pub type Cell = Int where 0 <= it < cell_count
pub type Coordinate = Int where 0 <= it < side

pub fn column_of(cell: Cell) -> Coordinate { cell % side }
pub fn row_of(cell: Cell) -> Coordinate { cell / side }

// This is none for a place that's off the table.
pub fn cell_at(column: Int, row: Int) -> Cell? {
  claim (result is not none) == (0 <= column < side and 0 <= row < side)
  claim if result is some(cell) { column_of(cell) == column and row_of(cell) == row }

  if 0 <= column < side and 0 <= row < side { row * side + column } else { none }
}

pub fn is_on_edge(cell: Cell) -> Bool {
  // The edge is wherever one more step would leave the table.
  claim result == any (across, down) in [(1, 0), (-1, 0), (0, 1), (0, -1)] {
    cell_at(column_of(cell) + across, row_of(cell) + down) is none
  }

  column_of(cell) == 0
    or column_of(cell) == side - 1
    or row_of(cell) == 0
    or row_of(cell) == side - 1
}

// Neighbors share a side, so nothing gets between two cells that meet at a corner.
pub fn are_neighbors(a: Cell, b: Cell) -> Bool {
  (column_of(a) - column_of(b)).abs() + (row_of(a) - row_of(b)).abs() == 1
}

pub fn neighbors_of(cell: Cell) -> [Cell; 4] {
  require not is_on_edge(cell)
  claim every other: Cell { result.has(other) == are_neighbors(cell, other) }

  [cell + 1, cell - 1, cell + side, cell - side]
}

// A set of cells.
pub type Region { flags: List<u8> }
  claim @flags.size == cell_count

pub fn Region.new() -> Region {
  claim every cell: Cell { not result.has(cell) }

  Region { flags: List.filled(cell_count, u8(0)) }
}

pub fn Region.of(cells: [Cell]) -> Region {
  claim every cell: Cell { result.has(cell) == cells.has(cell) }

  var region = Region()
  region.add_all(cells)
  region
}

pub fn Region.has(self, cell: Cell) -> Bool { @flags[cell] != 0 }

pub fn Region.has_place(self, column: Int, row: Int) -> Bool {
  cell_at(column, row) is some(cell) and @has(cell)
}

pub fn Region.add(edit self, added: Cell) {
  claim every cell: Cell { @has(cell) == (cell == added or (old self).has(cell)) }

  @flags[added] = 1
}

pub fn Region.add_all(edit self, cells: [Cell]) {
  claim every cell: Cell { @has(cell) == (cells.has(cell) or (old self).has(cell)) }

  for cell in cells { @add(cell) }
}

// Whether the cell is in the region, and next to one that isn't.
pub fn Region.is_rim(self, cell: Cell) -> Bool {
  @has(cell) and (is_on_edge(cell) or neighbors_of(cell).any(next => not @has(next)))
}
