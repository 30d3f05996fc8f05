// Everything that's in play: the objects on offer, those that are on the table, and the eye.
import json { Json }
import ./board { Board }
import ./grid { Cell }
import ./objects/design { Design }
import ./piece { ObjectId, Piece, Pose }

// An object with no pose is on the shelf.
pub data Entry { design: Design, pose: Pose? = none }
pub type Entries = List<Entry> where it.size <= 100

// A tabletop as it's saved. Saved text can say anything, so this may have objects that overlap.
pub data Layout { entries: Entries, eye: Cell }

Entry is Json
Layout is Json

// An object's id is its position in `objects`.
pub data Tabletop { objects: List<Design>, board: Board, eye: Cell }

// An object that's off the table, or on top of an earlier one, goes back on the shelf.
pub fn Tabletop.from_layout(layout: Layout) -> Tabletop {
  var board = Board()
  for id, entry in layout.entries {
    pose = entry.pose else continue
    if Piece.at(id, entry.design, pose) is some(piece) { _ = board.place(piece) }
  }

  Tabletop { objects: layout.designs(), board, eye: layout.eye }
}

pub fn Layout.designs(self) -> List<Design> { @entries.map(entry => copy entry.design) }

pub fn Tabletop.layout(self) -> Layout {
  entries = List.filled_by(@objects.size, id => Entry { design: @objects[id], pose: @pose_of(id) })
  Layout { entries, eye: @eye }
}

pub fn Tabletop.pose_of(self, id: ObjectId) -> Pose? { @board.pose_of(id) }
pub fn Tabletop.name_of(self, id: ObjectId) -> Str { @objects[id].kind.name }

pub fn Layout.cleared(self) -> Layout {
  Layout { entries: @entries.map(entry => Entry { design: entry.design }), eye: @eye }
}
