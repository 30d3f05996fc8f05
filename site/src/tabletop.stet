// Everything that's in play: the objects on offer, those that are on the table, and the eye.
import json { Json }
import ./board { Board, are_apart, has_same_objects, leaves_others }
import ./grid { Cell, Region }
import ./moves { Spot, set_down, slide, turn_to }
import ./objects/design { Design }
import ./piece { Degrees, ObjectId, Piece, Pose }
import ./settle { can_click, click_home, is_no_worse, settle }
import ./snug { pushed_shut }
import ./verdict { judge }

// An object with no pose is on the shelf.
pub data Entry { design: Design, pose: Pose? = none }
pub type Entries = List<Entry> where it.size <= 100

// A tabletop as it's saved. Saved text can say anything, so this may have objects that overlap.
pub data Layout { entries: Entries, eye: Cell }

Entry is Json
Layout is Json

// An object's id is its position in `objects`. Only this file can change those or the board.
pub type Tabletop { pub readonly objects: List<Design>, pub readonly board: Board, pub eye: Cell }
  // Whatever is on the table is the object from its own place on the shelf. The board has at most
  // one piece for each id, so no object is used twice, and none comes from nowhere.
  claim every id, piece in @board.pieces { id < @objects.size and piece.design == @objects[id] }

// The object as the entry has it, unless that's on the shelf or off the table.
spec fn Entry.piece(self, id: ObjectId) -> Piece? { Piece.at(id, @design, try @pose) }

// The object is where it was saved if it's clear of those before it, and otherwise on the shelf.
spec fn is_restored(board: Board, id: ObjectId, entry: Entry) -> Bool {
  if entry.piece(id) is some(piece)
      and every earlier, other in board.pieces { earlier >= id or are_apart(other, piece) } {
    board.pieces.get(id) == piece
  } else {
    not board.pieces.has(id)
  }
}

// An object that's off the table, or on top of an earlier one, goes back on the shelf.
pub fn Tabletop.from_layout(layout: Layout) -> Tabletop {
  claim result.objects == layout.designs() and result.eye == layout.eye
  claim every id, entry in layout.entries { is_restored(result.board, id, entry) }

  var board = Board()
  for id, entry in layout.entries {
    invariant every placed, piece in board.pieces {
      placed < id and piece.design == layout.entries[placed].design
    }

    invariant every done in 0..id { is_restored(board, done, layout.entries[done]) }

    pose = entry.pose else continue
    if Piece.at(id, entry.design, pose) is some(piece) { _ = board.place(piece) }
  }

  Tabletop { objects: layout.designs(), board, eye: layout.eye }
}

// Undo, Escape and a reload all go through a layout, and bring back every object just as it was.
pub proof fn comes_back_whole(tabletop: Tabletop) {
  claim if tabletop.layout() returns saved and Tabletop.from_layout(saved) returns restored {
    restored.objects == tabletop.objects and restored.eye == tabletop.eye and every id: ObjectId {
      restored.board.pieces.get(id) == tabletop.board.pieces.get(id)
    }
  }

  if tabletop.layout() returns saved and Tabletop.from_layout(saved) returns restored {
    prove every id, entry in saved.entries { entry.piece(id) == tabletop.board.pieces.get(id) }
    prove every id, piece in restored.board.pieces { tabletop.board.pieces.get(id) == piece } by {
      prove is_restored(restored.board, id, saved.entries[id])
    }

    prove every id, piece in tabletop.board.pieces { restored.board.pieces.get(id) == piece } by {
      prove is_restored(restored.board, id, saved.entries[id])
      prove saved.entries[id].piece(id) == piece
    }
  }
}

pub fn Layout.designs(self) -> List<Design> { @entries.map(entry => copy entry.design) }

pub fn Tabletop.layout(self) -> Layout {
  claim result.eye == @eye and result.entries.size == @objects.size
  claim every id, entry in result.entries {
    entry.design == @objects[id] and entry.pose == @pose_of(id)
  }

  entries = List.filled_by(@objects.size, id => Entry { design: @objects[id], pose: @pose_of(id) })
  Layout { entries, eye: @eye }
}

pub fn Tabletop.pose_of(self, id: ObjectId) -> Pose? { @board.pose_of(id) }
pub fn Tabletop.name_of(self, id: ObjectId) -> Str { @objects[id].kind.name }

pub fn Layout.cleared(self) -> Layout {
  Layout { entries: @entries.map(entry => Entry { design: entry.design }), eye: @eye }
}

pub fn Layout.is_bare(self) -> Bool { @entries.all(entry => entry.pose is none) }

// A saved table is dropped if it has other objects or another eye than the puzzle's opening one, as
// after an update.
pub fn table_to_resume(saved: read Layout?, opening: Layout) -> Layout {
  left = saved else return opening
  if left.designs() == opening.designs() and left.eye == opening.eye { left } else { opening }
}

// The shelf, the eye and every object but this one are as they were.
spec fn leaves_the_rest(after: Tabletop, before: Tabletop, id: ObjectId) -> Bool {
  after.objects == before.objects
    and after.eye == before.eye
    and leaves_others(after.board, before.board, id)
}

// At most this object's pose has changed.
spec fn only_moves(after: Tabletop, before: Tabletop, id: ObjectId) -> Bool {
  leaves_the_rest(after, before, id) and has_same_objects(after.board, before.board)
}

// Sets an object down, unless it's on the table already. Returns false if there's no room.
pub fn Tabletop.bring_out(edit self, id: ObjectId, goal: Spot, angle: Degrees = 0) -> Bool {
  claim result == @board.pieces.has(id) and leaves_the_rest(self, old self, id)
  claim if (old @board).pieces.has(id) { identical(self, old self) }

  @board.pieces.has(id) or set_down(edit @board, id, @objects[id], goal, angle)
}

pub fn Tabletop.put_back(edit self, id: ObjectId) {
  claim not @board.pieces.has(id) and leaves_the_rest(self, old self, id)

  @board.remove(id)
}

pub fn Tabletop.slide(edit self, id: ObjectId, goal: Spot) {
  claim only_moves(self, old self, id)

  slide(edit @board, id, goal)
}

pub fn Tabletop.turn_to(edit self, id: ObjectId, angle: Degrees, anchor: Spot? = none) -> Bool {
  claim only_moves(self, old self, id)

  turn_to(edit @board, id, angle, anchor)
}

pub fn Tabletop.settle(edit self, id: ObjectId, home: Pose?, target: Region?) {
  claim only_moves(self, old self, id) and is_no_worse(@board, old @board, @eye, target)
  claim if home is some(pose) and can_click(old @board, id, pose, @eye, target) {
    @pose_of(id) == pose
  }

  // Letting go never changes a face of the player's own by even one cell.
  claim if target is none and judge(old @board, @eye, none) is :enclosed(_, _) {
    every cell: Cell { @board.walls().has(cell) == (old @board).walls().has(cell) }
  }

  settle(edit @board, id, home, @eye, target)
}

pub fn Tabletop.click_home(edit self, id: ObjectId, home: Pose, target: Region?) -> Bool {
  claim only_moves(self, old self, id) and is_no_worse(@board, old @board, @eye, target)
  claim if can_click(old @board, id, home, @eye, target) { result and @pose_of(id) == home }

  click_home(edit @board, id, home, @eye, target)
}

// The piece is on the table, any object that it would overlap is on the shelf, and all else is as
// it was.
pub spec fn has_made_way(after: Tabletop, before: Tabletop, piece: Piece) -> Bool {
  after.objects == before.objects and after.eye == before.eye and every id: ObjectId {
    if id == piece.id {
      after.board.pieces.get(id) == piece
    } else if before.board.pieces.get(id) is some(other) and are_apart(other, piece) {
      after.board.pieces.get(id) == other
    } else {
      not after.board.pieces.has(id)
    }
  }
}

// Puts an object exactly as `piece` has it, from the shelf or from wherever it lies. Returns those
// that went back on the shelf to make room.
pub fn Tabletop.put_there(edit self, piece: Piece) -> List<ObjectId> {
  require piece.id < @objects.size and piece.design == @objects[piece.id]
  claim has_made_way(self, old self, piece)
  claim every id: ObjectId {
    result.has(id) == ((old @board).pieces.has(id) and not @board.pieces.has(id))
  }

  in_the_way = @board.in_the_way_of(piece).sorted()
  for done, removed in in_the_way {
    invariant every id: ObjectId {
      @board.pieces.get(id)
        == if in_the_way[..done].has(id) { none } else { (old @board).pieces.get(id) }
    }

    @board.remove(removed)
  }

  if not @board.place(piece) { panic("something is still in the way") }
  in_the_way
}

// Returns false, and moves nothing, if the gap can't be pushed shut.
pub fn Tabletop.push_together(edit self, target: Region?) -> Bool {
  claim @objects == old @objects and @eye == old @eye
  claim match pushed_shut(old @board, old @eye, target) {
    some(shut) => result and @board == shut
    none => not result and identical(self, old self)
  }

  @board = pushed_shut(@board, @eye, target) else return false
  true
}
