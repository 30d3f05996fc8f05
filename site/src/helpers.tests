import random
import ./board { Board }
import ./grid { Cell, Coordinate, cell_at }
import ./guest { Guest, blueprint_of }
import ./moves { Spot, slide, turn_to }
import ./objects/design { Design, Kind }
import ./objects/recipe { random_recipe }
import ./piece { Degrees, ObjectId, Piece, Pose }
import ./puzzle { answer_layout, restocked }
import ./sitters { Sitter }
import ./snug { pushed_shut }
import ./tabletop { Layout, Tabletop }
import ./vector { Vector, middle_of }
import ./verdict { judge }

pub fn cell(column: Int, row: Int) -> Cell { cell_at(column, row) else panic("off the table") }

pub fn block(left: Int, top: Int, width: Int, height: Int) -> List<Cell> {
  var cells = List<Cell>()
  for row in top..top + height {
    for column in left..left + width { cells.push(cell(column, row)) }
  }

  cells
}

// Four walls around a square of `size` cells. They meet only at their corners.
pub fn fence(left: Int, top: Int, size: Int) -> List<Cell> {
  block(left, top - 1, size, 1)
    + block(left, top + size, size, 1)
    + block(left - 1, top, 1, size)
    + block(left + size, top, 1, size)
}

// This bottle is 34.4 cells wide and 88 tall, so upright it covers 18 columns on each side of x.
pub fn bottle() -> Design { Design { kind: :bottle, recipe: "n".repeat(24) } }

pub fn bottle_at(id: ObjectId, x: Coordinate, y: Coordinate, angle: Degrees = 0) -> Piece {
  Piece.at(id, bottle(), Pose { x, y, angle }) else panic("off the table")
}

pub fn any_design(edit rng: random.Rng) -> Design {
  Design { kind: Kind.all[rng.below(Kind.all.size)], recipe: random_recipe(edit rng) }
}

// Half of these are square to the table, where an outline can run right along the side of a cell.
pub fn any_pose(edit rng: random.Rng) -> Pose {
  angle = if rng.below(2) == 0 { 90 * rng.below(4) } else { rng.below(360) }
  Pose { x: rng.below(300), y: rng.below(300), angle }
}

pub fn board_of(pieces: [Piece]) -> Board {
  var board = Board()
  for piece in pieces { expect board.place(piece) }
  board
}

pub fn pose_of(board: Board, id: ObjectId) -> Pose {
  board.pieces.get(id)?.pose else panic("it isn't on the table")
}

// The answer as a hasty player would build it, with every object a little out and askew.
pub fn roughly(sitter: Sitter, seed: Int) -> Board {
  var board = Tabletop.from_layout(answer_layout(sitter)).board, rng = random.new(seed)
  for piece in board.pieces.values() {
    outward = (piece.pose.center() - middle_of(sitter.eye())).unit() * 4.0
    x = piece.pose.x + outward.x.to_int_clamped() + rng.between(-3, 3)
    y = piece.pose.y + outward.y.to_int_clamped() + rng.between(-3, 3)
    slide(edit board, piece.id, Spot { x, y })
    _ = turn_to(edit board, piece.id, (piece.pose.angle + rng.between(-5, 5)).floor_mod(360))
  }

  board
}

// A closed ring of the player's own, which isn't quite the answer.
pub fn own_ring(sitter: Sitter, seed: Int) -> Tabletop {
  board = pushed_shut(roughly(sitter, seed), sitter.eye(), sitter.target())
    else panic("the ring didn't shut")
  rearranged(Tabletop.from_layout(answer_layout(sitter)), board)
}

// The same shelf and eye, with the objects where they are on `board`.
pub fn rearranged(tabletop: Tabletop, board: Board) -> Tabletop {
  var layout = tabletop.layout()
  for id, edit entry in layout.entries { entry.pose = board.pose_of(id) }
  Tabletop.from_layout(layout)
}

pub type Move = push(across: Int, down: Int) | turn(degrees: Int)

// The table after just the move that the player asked for, with nothing added to it.
pub fn after_move(board: Board, id: ObjectId, move: Move) -> Board {
  var moved = copy board
  pose = pose_of(board, id)
  match move {
    :push(across, down) => slide(edit moved, id, Spot { x: pose.x + across, y: pose.y + down })
    :turn(degrees) => _ = turn_to(edit moved, id, (pose.angle + degrees).floor_mod(360))
  }

  moved
}

// This is none unless the gap is closed.
pub fn score_of(board: Board, sitter: Sitter) -> Int? {
  if judge(board, sitter.eye(), sitter.target()) is :enclosed(_, score) { try score } else { none }
}

pub fn is_inside(point: Vector, outline: [Vector]) -> Bool {
  var crossings = 0, from = outline[outline.size - 1]
  for to in outline {
    is_level = (from.y > point.y) != (to.y > point.y)
    if is_level and from.toward(to, (point.y - from.y) / (to.y - from.y)).x > point.x {
      crossings += 1
    }

    from = to
  }

  crossings % 2 == 1
}

// The same layout, with the object of this kind here, or else on the shelf.
pub fn with_object(layout: Layout, kind: Kind, pose: Pose?) -> Layout {
  var changed = copy layout
  for edit entry in changed.entries {
    if entry.design.kind == kind { entry.pose = pose }
  }

  changed
}

// A finished sitter, but with one object here, and unturned if it was on the shelf.
pub fn finished_with(sitter: Sitter, kind: Kind, x: Coordinate, y: Coordinate) -> Layout {
  var layout = answer_layout(sitter)
  for edit entry in layout.entries {
    if entry.design.kind == kind { entry.pose = Pose { x, y, angle: entry.pose?.angle else 0 } }
  }

  layout
}

// A finished sitter, with an object of every other kind set down wherever there's room for it.
pub fn crowded(sitter: Sitter, seed: Int) -> Layout {
  var tabletop = Tabletop.from_layout(restocked(answer_layout(sitter), seed))
  var rng = random.new(seed)
  for id in 0..Kind.all.size {
    _ = tabletop.bring_out(id, Spot { x: rng.below(300), y: rng.below(300) })
    if tabletop.board.owner_of(tabletop.eye) == id { tabletop.put_back(id) }
  }

  tabletop.layout()
}

pub fn guest_of(saved: Layout) -> Guest { Guest.of(blueprint_of(saved)) }
