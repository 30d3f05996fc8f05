// What the page adds to a player's move: the object clicks into its place in the answer, or clings.
import ./board { Board }
import ./grid { Cell, Region }
import ./piece { ObjectId, Piece, Pose }
import ./snug { cling }
import ./verdict { judge }

// A gap that was closed still is, and its likeness is at least what was showing.
spec fn is_no_worse(after: Board, before: Board, eye: Cell, target: Region?) -> Bool {
  match judge(before, eye, target) {
    :enclosed(_, some(showing)) =>
      judge(after, eye, target) is :enclosed(_, some(score)) and score >= showing
    :enclosed(_, none) => judge(after, eye, target) is :enclosed(_, _)
    :leaking(_) | :eye_covered => true
  }
}

// An object that's let go clicks into `home`, if it's given one and can. Otherwise it clings.
pub fn settle(edit board: Board, id: ObjectId, home: Pose?, eye: Cell, target: Region?) {
  claim is_no_worse(board, old board, eye, target)
  claim every other: ObjectId {
    other == id or board.pieces.get(other) == (old board).pieces.get(other)
  }

  if home is some(pose) and click_home(edit board, id, pose, eye, target) { return }
  cling(edit board, id)
}

// Returns false, and moves nothing, if the place is taken.
pub fn click_home(edit board: Board, id: ObjectId, home: Pose, eye: Cell, target: Region?) -> Bool {
  claim is_no_worse(board, old board, eye, target)
  claim every other: ObjectId {
    other == id or board.pieces.get(other) == (old board).pieces.get(other)
  }

  design = copy board.pieces.get(id)?.design else return false
  at_home = Piece.at(id, design, home) else return false
  board.place(at_home)
}
