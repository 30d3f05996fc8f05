// What the objects on the table amount to. The gap that counts is the one that the eye is in.
import ./board { Board }
import ./gap { explore, is_leak, is_one_space, is_sealed }
import ./grid { Cell, Region }
import ./leak { Leak, is_way_out }
import ./likeness { Percent, likeness }

// There's no score in free mode, which has no target.
pub type Verdict = eye_covered | leaking(Leak) | enclosed(gap: List<Cell>, score: Percent?)

pub fn judge(board: Board, eye: Cell, target: Region?) -> Verdict {
  claim match result {
    :eye_covered => board.walls().has(eye)
    :leaking(leak) =>
      is_leak(leak.route, board.walls(), eye) and is_way_out(leak.bends, board.walls(), eye)
    :enclosed(gap, _) => is_sealed(gap, board.walls()) and is_one_space(gap, eye)
  }

  claim if result is :enclosed(gap, score) {
    if target is some(wanted) { score == likeness(Region.of(gap), wanted) } else { score is none }
  }

  walls = board.walls()
  match explore(walls, eye) {
    :covered => :eye_covered
    :leaking(route) => :leaking(Leak(walls, eye, route))
    :enclosed(gap) => :enclosed(gap, target.map(wanted => likeness(Region.of(gap), wanted)))
  }
}
