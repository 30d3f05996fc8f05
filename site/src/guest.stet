// A face that's been set as a puzzle.
import unicode
import ./gap { explore, holds_all, is_one_space, is_sealed, nothing_escapes }
import ./grid { Cell, Region, are_neighbors, is_on_edge, neighbors_of }
import ./piece { ObjectId, Piece }
import ./tabletop { Layout, Tabletop, comes_back_whole }
import ./verdict { judge }

// Why a face can't be a guest.
pub table Flaw | reason: Str {
  misplaced    | "its objects overlap, or are off the table"
  shared_kind  | "two of its objects are of one kind"
  not_closed   | "its gap no longer closes"
  bad_name     | "its name is blank, or over 40 characters"
}

// A `blueprint` has just the objects that were out on a face's table, in the shelf's order, and its
// eye. So it tells one guest from another. `answer` is the same with the spares on the shelf, and
// `gap` is the target.
pub type Guest {
  pub readonly blueprint: Layout,
  pub readonly answer: Layout,
  pub readonly gap: List<Cell>,
}
  // The hinted objects are enough to shut the target in.
  claim is_one_space(@gap, @answer.eye)
  claim if Tabletop.from_layout(@answer) returns finished {
    is_sealed(@gap, finished.board.walls())
  }

// With each object in its hinted place and the spares on the shelf, the likeness is exactly 100%.
pub proof fn can_be_finished(guest: Guest) {
  claim if Tabletop.from_layout(guest.answer) returns finished
      and judge(finished.board, finished.eye, Region.of(guest.gap)) returns verdict {
    verdict is :enclosed(_, score) and score == 100
  }

  if Tabletop.from_layout(guest.answer) returns finished
      and judge(finished.board, finished.eye, Region.of(guest.gap)) returns verdict {
    walls = finished.board.walls()
    match verdict {
      :eye_covered => {}
      :leaking(leak) => nothing_escapes(guest.gap, walls, finished.eye, leak.route)
      :enclosed(gap, _) => {
        holds_all(guest.gap, gap, walls, finished.eye)
        holds_all(gap, guest.gap, walls, finished.eye)
      }
    }
  }
}

pub fn Guest.of(blueprint: Layout) -> Guest {
  spec board = Tabletop.from_layout(blueprint).board

  // The page could have saved just these.
  claim succeeds
    == (has_kinds_in_order(blueprint)
      and (every id in 0..blueprint.entries.size { board.pieces.has(id) })
      and explore(board.walls(), blueprint.eye) is :enclosed(_))

  claim if succeeds {
    result.blueprint == blueprint
      and result.answer.eye == blueprint.eye
      and explore(board.walls(), blueprint.eye) == :enclosed(result.gap)
      and result.answer.entries.size == blueprint.entries.size
  }

  claim if succeeds {
    every id, piece in board.pieces {
      result.answer.entries[id].design == piece.design
        and result.answer.entries[id].pose
          == if is_beside(piece, result.gap) { some(piece.pose) } else { none }
    }
  }

  if not has_kinds_in_order(blueprint) { fail Flaw.shared_kind }
  tabletop = Tabletop.from_layout(blueprint)
  for id in 0..blueprint.entries.size {
    if not tabletop.board.pieces.has(id) { fail Flaw.misplaced }
  }

  :enclosed(gap) = explore(tabletop.board.walls(), blueprint.eye) else fail Flaw.not_closed
  needed = without_spares(tabletop, gap)
  prove is_sealed(gap, needed.board.walls())
  proof stays_sealed(needed, gap)
  Guest { blueprint, answer: needed.layout(), gap }
}

proof fn stays_sealed(tabletop: Tabletop, gap: [Cell]) {
  require is_sealed(gap, tabletop.board.walls())
  claim if tabletop.layout() returns saved and Tabletop.from_layout(saved) returns restored {
    is_sealed(gap, restored.board.walls())
  }

  comes_back_whole(tabletop)
  if tabletop.layout() returns saved and Tabletop.from_layout(saved) returns restored {
    prove every cell: Cell {
      restored.board.walls().has(cell) == tabletop.board.walls().has(cell)
    }
  }
}

fn has_kinds_in_order(blueprint: Layout) -> Bool {
  claim result == every later in 0..blueprint.entries.size {
    every earlier in 0..later {
      Int(blueprint.entries[earlier].design.kind) < Int(blueprint.entries[later].design.kind)
    }
  }

  for i in 1..blueprint.entries.size {
    if Int(blueprint.entries[i - 1].design.kind) >= Int(blueprint.entries[i].design.kind) {
      return false
    }
  }

  true
}

spec fn is_beside(piece: Piece, gap: [Cell]) -> Bool {
  any cell in piece.cells {
    any inside in gap { are_neighbors(inside, cell) }
  }
}

// A spare has no cell side by side with the gap.
fn without_spares(tabletop: Tabletop, gap: [Cell]) -> Tabletop {
  claim result.objects == tabletop.objects and result.eye == tabletop.eye
  claim every id: ObjectId {
    if tabletop.board.pieces.get(id) is some(piece) and is_beside(piece, gap) {
      result.board.pieces.get(id) == piece
    } else {
      not result.board.pieces.has(id)
    }
  }

  beside = cells_beside(gap)
  var needed = copy tabletop
  for id, piece in tabletop.board.pieces {
    if not piece.cells.any(cell => beside.has(cell)) { needed.put_back(id) }
  }

  needed
}

fn cells_beside(gap: [Cell]) -> Region {
  claim every cell: Cell {
    result.has(cell) == any inside in gap { are_neighbors(inside, cell) }
  }

  var beside = Region()
  for cell in gap { beside.add_all(neighbors_of(cell)) }
  beside
}

// Just the objects that a saved face shows on the table, in the shelf's usual order.
pub fn blueprint_of(saved: Layout) -> Layout {
  out = Tabletop.from_layout(saved).layout().entries.filter(entry => entry.pose is not none)
  Layout { entries: out.sorted_by(entry => Int(entry.design.kind)), eye: saved.eye }
}

pub type Name = Text where it.char_count() <= 40 and not unicode.trim(it).is_empty()

// All that Play needs, and all that a link holds.
pub data Invitation { name: Name, guest: Guest }

pub fn Invitation.of(name: Text, blueprint: Layout) -> Invitation {
  Invitation { name: Name.of(name) else fail Flaw.bad_name, guest: Guest.of(blueprint) }
}
