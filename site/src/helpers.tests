import ./grid { Cell, cell_at }

pub fn cell(column: Int, row: Int) -> Cell { cell_at(column, row) else panic("off the table") }

pub fn block(left: Int, top: Int, width: Int, height: Int) -> List<Cell> {
  var cells = List<Cell>()
  for row in top..top + height {
    for column in left..left + width { cells.push(cell(column, row)) }
  }

  cells
}

// Four walls around a square of `size` cells. They meet only at their corners.
pub fn fence(left: Int, top: Int, size: Int) -> List<Cell> {
  block(left, top - 1, size, 1)
    + block(left, top + size, size, 1)
    + block(left - 1, top, 1, size)
    + block(left + size, top, 1, size)
}
