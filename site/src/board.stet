// The objects that are on the table. Only this file can change them, so its claims always hold.
import ./grid { Cell, Region }
import ./piece { ObjectId, Piece, Pose }
import ./vector { Vector, middle_of }

pub spec fn are_apart(a: Piece, b: Piece) -> Bool {
  every cell: Cell { not (a.cells.has(cell) and b.cells.has(cell)) }
}

// No object has come, gone or turned into another.
pub spec fn has_same_objects(after: Board, before: Board) -> Bool {
  every id: ObjectId {
    after.pieces.get(id)?.design == before.pieces.get(id)?.design
  }
}

// Every object but `moved` is just as it was.
pub spec fn leaves_others(after: Board, before: Board, moved: ObjectId) -> Bool {
  every id: ObjectId { id == moved or after.pieces.get(id) == before.pieces.get(id) }
}

pub type Board { pub readonly pieces: Map<ObjectId, Piece> }
  // Each object is used at most once.
  claim every id, piece in @pieces { piece.id == id }
  // Objects never overlap.
  claim every i, a in @pieces {
    every j, b in @pieces { i == j or are_apart(a, b) }
  }

pub fn Board.new() -> Board { Board { pieces: Map() } }

pub fn Board.pose_of(self, id: ObjectId) -> Pose? { @pieces.get(id)?.pose }

// The cells that are covered by objects, leaving out `ignored`.
pub fn Board.walls(self, ignored: ObjectId? = none) -> Region {
  claim every cell: Cell {
    result.has(cell) == any id, piece in @pieces { id != ignored and piece.cells.has(cell) }
  }

  var walls = Region()
  for id, piece in @pieces {
    if id != ignored { walls.add_all(piece.cells) }
  }

  walls
}

// Puts an object on the table, or moves it if it's there. Returns false if another is in the way.
pub fn Board.place(edit self, piece: Piece) -> Bool {
  claim result == every id, other in old @pieces { id == piece.id or are_apart(other, piece) }
  claim if result { @pieces.get(piece.id) == piece } else { identical(self, old self) }
  claim every id: ObjectId { id == piece.id or @pieces.get(id) == (old @pieces).get(id) }

  walls = @walls(ignored: piece.id)
  if piece.cells.any(cell => walls.has(cell)) { return false }
  @pieces[piece.id] = piece
  true
}

pub fn Board.remove(edit self, removed: ObjectId) {
  claim not @pieces.has(removed)
  claim every id: ObjectId { id == removed or @pieces.get(id) == (old @pieces).get(id) }

  _ = @pieces.swap_remove(removed)
}

// The table with one of its objects moved, or none if that doesn't fit.
pub fn with_pose(board: Board, id: ObjectId, pose: Pose) -> Board? {
  claim (result is not none)
    == (board.pieces.get(id) is some(piece)
      and Piece.at(id, piece.design, pose) is some(moved)
      and every other_id, other in board.pieces { other_id == id or are_apart(other, moved) })
  claim if result is some(after) {
    after.pose_of(id) == pose and has_same_objects(after, board) and leaves_others(after, board, id)
  }

  moved = try Piece.at(id, try board.pieces.get(id)?.design, pose)
  var after = copy board
  if after.place(moved) { after } else { none }
}

// The other objects that cover a cell of this piece.
pub fn Board.in_the_way_of(self, piece: Piece) -> List<ObjectId> {
  claim every id: ObjectId {
    result.has(id)
      == (id != piece.id and @pieces.get(id) is some(other) and not are_apart(other, piece))
  }

  wanted = Region.of(piece.cells)
  var found = List<ObjectId>()
  for id, other in @pieces {
    if id != piece.id and other.cells.any(cell => wanted.has(cell)) { found.push(id) }
  }

  found
}

// The object that's nearest to a point, if any is within `reach` of it.
pub fn Board.object_near(self, point: Vector, reach: F64) -> ObjectId? {
  var nearest: ObjectId? = none, least = reach
  for id, piece in @pieces {
    for cell in piece.cells {
      distance = (middle_of(cell) - point).length()
      if distance < least { (nearest, least) = (id, distance) }
    }
  }

  nearest
}

pub fn Board.owner_of(self, cell: Cell) -> ObjectId? {
  claim every id, piece in @pieces { piece.cells.has(cell) == (result == id) }

  for id, piece in @pieces {
    if piece.cells.has(cell) { return id }
  }

  none
}
