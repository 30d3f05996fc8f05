// A face that's been set as a puzzle.
import unicode
import ./gap { explore }
import ./grid { Cell, Region, neighbors_of }
import ./tabletop { Layout, Tabletop }
import ./verdict { judge }

// Why a face can't be a guest.
pub table Flaw | reason: Str {
  misplaced    | "its objects overlap, or are off the table"
  shared_kind  | "two of its objects are of one kind"
  not_closed   | "its gap no longer closes"
  bad_name     | "its name is blank, or over 40 characters"
}

// `face` has just the objects that were out, in the shelf's order, so it tells one guest from
// another. `answer` is the same with the spares on the shelf, and `gap` is the target.
pub type Guest {
  pub readonly face: Layout,
  pub readonly answer: Layout,
  pub readonly gap: List<Cell>,
}

pub fn Guest.of(face: Layout) -> Guest {
  if not has_kinds_in_order(face) { fail Flaw.shared_kind }
  tabletop = Tabletop.from_layout(face)
  for id in 0..face.entries.size {
    if not tabletop.board.pieces.has(id) { fail Flaw.misplaced }
  }

  :enclosed(gap) = explore(tabletop.board.walls(), face.eye) else fail Flaw.not_closed
  Guest { face, answer: without_spares(tabletop, gap).layout(), gap }
}

fn has_kinds_in_order(face: Layout) -> Bool {
  for i in 1..face.entries.size {
    if Int(face.entries[i - 1].design.kind) >= Int(face.entries[i].design.kind) { return false }
  }

  true
}

// A spare has no cell side by side with the gap.
fn without_spares(tabletop: Tabletop, gap: [Cell]) -> Tabletop {
  beside = cells_beside(gap)
  var needed = copy tabletop
  for id, piece in tabletop.board.pieces {
    if not piece.cells.any(cell => beside.has(cell)) { needed.put_back(id) }
  }

  needed
}

fn cells_beside(gap: [Cell]) -> Region {
  var beside = Region()
  for cell in gap { beside.add_all(neighbors_of(cell)) }
  beside
}

// Just the objects that a saved face shows on the table, in the shelf's usual order.
pub fn face_in(saved: Layout) -> Layout {
  out = Tabletop.from_layout(saved).layout().entries.filter(entry => entry.pose is not none)
  Layout { entries: out.sorted_by(entry => Int(entry.design.kind)), eye: saved.eye }
}

pub type Name = Text where it.char_count() <= 40 and not unicode.trim(it).is_empty()

// All that Play needs, and all that a link holds.
pub data Invitation { name: Name, guest: Guest }

pub fn Invitation.of(name: Text, face: Layout) -> Invitation {
  Invitation { name: Name.of(name) else fail Flaw.bad_name, guest: Guest.of(face) }
}
