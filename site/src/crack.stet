// Shuts a crack that one object can close by moving one cell.
import ./board { Board, has_same_objects, leaves_others, with_pose }
import ./drift { all_stay_near }
import ./gap { explore, is_leak }
import ./grid { Cell, Region }
import ./likeness { likeness }
import ./piece { ObjectId }

pub table Step | x: Int | y: Int {
  up           | 0      | -1
  down         | 0      | 1
  left         | -1     | 0
  right        | 1      | 0
}

// This is none if the object is on the shelf, or has no room to move that way.
pub fn stepped(board: Board, id: ObjectId, step: Step) -> Board? {
  claim if result is some(after) {
    board.pose_of(id) is some(was)
      and after.pose_of(id) is some(now)
      and (now.x - was.x).abs() + (now.y - was.y).abs() == 1
      and now.angle == was.angle
      and has_same_objects(after, board)
      and leaves_others(after, board, id)
  }

  with_pose(board, id, try (try board.pose_of(id)).moved(step.x, step.y))
}

// The likeness after that move, or the gap's size if there's no target. It's none unless the move
// can be made and leaves the gap closed.
fn merit_of(board: Board, id: ObjectId, step: Step, eye: Cell, target: Region?) -> Size? {
  moved = try stepped(board, id, step)
  :enclosed(gap) = explore(moved.walls(), eye) else return none
  if target is some(wanted) { likeness(Region.of(gap), wanted) } else { gap.size }
}

pub spec fn has_one_cell_crack(board: Board, eye: Cell, target: Region?) -> Bool {
  any id, _ in board.pieces {
    any step: Step { merit_of(board, id, step, eye, target) is not none }
  }
}

// This move closes the gap, and no other would do so with more merit.
spec fn is_best(board: Board, id: ObjectId, step: Step, eye: Cell, target: Region?) -> Bool {
  merit_of(board, id, step, eye, target) is some(most) and every other, _ in board.pieces {
    every way: Step { (merit_of(board, other, way, eye, target) else 0) <= most }
  }
}

pub spec fn is_best_step_from(after: Board, before: Board, eye: Cell, target: Region?) -> Bool {
  any id: ObjectId {
    any step: Step {
      stepped(before, id, step) == after and is_best(before, id, step, eye, target)
    }
  }
}

// The table after the best move of one cell that closes the gap, if there's any. `route` is a leak.
pub fn shut_by_one_step(board: Board, eye: Cell, target: Region?, route: [Cell]) -> Board? {
  proved require is_leak(route, board.walls(), eye)
  claim match result {
    some(shut) =>
      is_best_step_from(shut, board, eye, target) and explore(shut.walls(), eye) is :enclosed(_)
    none => not has_one_cell_crack(board, eye, target)
  }

  claim if result is some(shut) { has_same_objects(shut, board) and all_stay_near(shut, board) }

  var best: (ObjectId, Step)? = none, most = -1
  steps = every_step(board)
  for tried, (id, step) in steps {
    invariant match best {
      some((chosen, way)) => merit_of(board, chosen, way, eye, target) == most
      none => most == -1
    }

    invariant every (other, way) in steps[..tried] {
      (merit_of(board, other, way, eye, target) else -1) <= most
    }

    // Most moves leave the leak's route clear, and those need no flood.
    if stepped(board, id, step) is some(moved) and not is_blocked(route, moved.walls(), eye) {
      continue
    }

    if merit_of(board, id, step, eye, target) is some(merit) and merit > most {
      (best, most) = ((id, step), merit)
    }
  }

  (id, step) = try best
  prove is_best(board, id, step, eye, target)
  stepped(board, id, step)
}

fn every_step(board: Board) -> List<(ObjectId, Step)> {
  claim every id, _ in board.pieces {
    every step: Step { result.has((id, step)) }
  }

  var steps = List<(ObjectId, Step)>()
  for id, _ in board.pieces {
    steps.extend([(id, :up), (id, :down), (id, :left), (id, :right)])
  }

  steps
}

fn is_blocked(route: [Cell], walls: Region, eye: Cell) -> Bool {
  proved require is_leak(route, Region(), eye)
  claim result or explore(walls, eye) is not :enclosed(_)

  route.any(cell => walls.has(cell))
}
