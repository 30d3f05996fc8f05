import ./board { Board }
import ./grid { Cell, Coordinate, cell_at }
import ./objects/design { Design }
import ./piece { Degrees, ObjectId, Piece, Pose }

pub fn cell(column: Int, row: Int) -> Cell { cell_at(column, row) else panic("off the table") }

pub fn block(left: Int, top: Int, width: Int, height: Int) -> List<Cell> {
  var cells = List<Cell>()
  for row in top..top + height {
    for column in left..left + width { cells.push(cell(column, row)) }
  }

  cells
}

// Four walls around a square of `size` cells. They meet only at their corners.
pub fn fence(left: Int, top: Int, size: Int) -> List<Cell> {
  block(left, top - 1, size, 1)
    + block(left, top + size, size, 1)
    + block(left - 1, top, 1, size)
    + block(left + size, top, 1, size)
}

// This bottle is 34.4 cells wide and 88 tall, so upright it covers 18 columns on each side of x.
pub fn bottle() -> Design { Design { kind: :bottle, recipe: "n".repeat(24) } }

pub fn bottle_at(id: ObjectId, x: Coordinate, y: Coordinate, angle: Degrees = 0) -> Piece {
  Piece.at(id, bottle(), Pose { x, y, angle }) else panic("off the table")
}

pub fn board_of(pieces: [Piece]) -> Board {
  var board = Board()
  for piece in pieces { expect board.place(piece) }
  board
}

pub fn pose_of(board: Board, id: ObjectId) -> Pose {
  board.pieces.get(id)?.pose else panic("it isn't on the table")
}
