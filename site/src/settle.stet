// What the page adds to a player's move: the object clicks into its place in the answer, or clings.
import ./board { Board }
import ./gap { explore }
import ./grid { Cell, Region }
import ./likeness { likeness }
import ./piece { ObjectId, Piece, Pose }
import ./snug { cling }
import ./verdict { judge }

// A gap that was closed still is, and its likeness is at least what was showing.
spec fn is_no_worse(after: Board, before: Board, eye: Cell, target: Region?) -> Bool {
  match judge(before, eye, target) {
    :enclosed(_, some(showing)) =>
      judge(after, eye, target) is :enclosed(_, some(score)) and score >= showing
    :enclosed(_, none) => judge(after, eye, target) is :enclosed(_, _)
    :leaking(_) | :eye_covered => true
  }
}

// An object that's let go clicks into `home`, if it's given one and can. Otherwise it clings.
pub fn settle(edit board: Board, id: ObjectId, home: Pose?, eye: Cell, target: Region?) {
  claim is_no_worse(board, old board, eye, target)
  claim every other: ObjectId {
    other == id or board.pieces.get(other) == (old board).pieces.get(other)
  }

  if home is some(pose) and click_home(edit board, id, pose, eye, target) { return }
  var clung = copy board
  cling(edit clung, id)
  if costs_nothing(clung, board, eye, target) { board = clung }
}

// Returns false, and moves nothing, if the place is taken or would cost the player something.
pub fn click_home(edit board: Board, id: ObjectId, home: Pose, eye: Cell, target: Region?) -> Bool {
  claim is_no_worse(board, old board, eye, target)
  claim every other: ObjectId {
    other == id or board.pieces.get(other) == (old board).pieces.get(other)
  }

  design = copy board.pieces.get(id)?.design else return false
  at_home = Piece.at(id, design, home) else return false
  var clicked = copy board
  if not clicked.place(at_home) or not costs_nothing(clicked, board, eye, target) { return false }
  board = clicked
  true
}

// This doesn't call `judge`, which is slow to find a good route for a leak.
fn costs_nothing(after: Board, before: Board, eye: Cell, target: Region?) -> Bool {
  claim result == is_no_worse(after, before, eye, target)

  :enclosed(gap_before) = explore(before.walls(), eye) else return true
  :enclosed(gap_after) = explore(after.walls(), eye) else return false
  wanted = target else return true
  likeness(Region.of(gap_after), wanted) >= likeness(Region.of(gap_before), wanted)
}
