// A crack that one object would shut by moving one cell.
import ./board { Board, with_pose }
import ./gap { explore }
import ./grid { Cell }
import ./piece { ObjectId }

pub table Step | x: Int | y: Int {
  up           | 0      | -1
  down         | 0      | 1
  left         | -1     | 0
  right        | 1      | 0
}

// This is none if the object is on the shelf, or has no room to move that way.
pub fn stepped(board: Board, id: ObjectId, step: Step) -> Board? {
  with_pose(board, id, try (try board.pose_of(id)).moved(step.x, step.y))
}

pub spec fn has_hairline(board: Board, eye: Cell) -> Bool {
  any id: ObjectId {
    any step: Step {
      stepped(board, id, step) is some(moved) and explore(moved.walls(), eye) is :enclosed(_)
    }
  }
}

pub spec fn is_one_step_from(after: Board, before: Board) -> Bool {
  any id: ObjectId {
    any step: Step { stepped(before, id, step) == after }
  }
}
