// What the page adds to a player's move: the object clicks into its place in the answer, or clings.
import ./board { Board, has_same_objects, leaves_others, with_pose }
import ./drift { stays_within }
import ./gap { explore }
import ./grid { Cell, Region }
import ./likeness { likeness }
import ./piece { ObjectId, Pose, turn_between }
import ./snug { cling }
import ./verdict { judge }

// An object that's let go this near to its place in the answer clicks into it.
const click_distance = 8.0
const click_degrees = 15

pub fn clicks_into(pose: Pose, home: Pose) -> Bool {
  (pose.center() - home.center()).length() <= click_distance
    and turn_between(pose.angle, home.angle).abs() <= click_degrees
}

// A gap that was closed still is, and its likeness is at least what was showing. With no likeness
// to go by, only the player can say which face is better, so nothing may have moved.
pub spec fn is_no_worse(after: Board, before: Board, eye: Cell, target: Region?) -> Bool {
  match judge(before, eye, target) {
    :enclosed(_, some(showing)) =>
      judge(after, eye, target) is :enclosed(_, some(score)) and score >= showing
    :enclosed(_, none) => after == before
    :leaking(_) | :eye_covered => true
  }
}

// The place is free, and being there costs nothing.
pub spec fn can_click(board: Board, id: ObjectId, home: Pose, eye: Cell, target: Region?) -> Bool {
  with_pose(board, id, home) is some(clicked) and is_no_worse(clicked, board, eye, target)
}

// An object that's let go clicks into `home`, if it's given one and can. Otherwise it clings.
pub fn settle(edit board: Board, id: ObjectId, home: Pose?, eye: Cell, target: Region?) {
  claim is_no_worse(board, old board, eye, target)
  claim has_same_objects(board, old board) and leaves_others(board, old board, id)
  claim if home is some(pose) and can_click(old board, id, pose, eye, target) {
    board.pose_of(id) == pose
  } else {
    stays_within(6, board, old board, id)
  }

  if home is some(pose) and click_home(edit board, id, pose, eye, target) { return }
  var clung = copy board
  cling(edit clung, id)
  if costs_nothing(clung, board, eye, target) { board = clung }
}

// Returns false, and moves nothing, if the place is taken or would cost the player something.
pub fn click_home(edit board: Board, id: ObjectId, home: Pose, eye: Cell, target: Region?) -> Bool {
  claim is_no_worse(board, old board, eye, target)
  claim has_same_objects(board, old board) and leaves_others(board, old board, id)
  claim result == can_click(old board, id, home, eye, target)
  claim if result { board.pose_of(id) == home } else { identical(board, old board) }

  clicked = with_pose(board, id, home) else return false
  if not costs_nothing(clicked, board, eye, target) { return false }
  board = clicked
  true
}

// This doesn't call `judge`, which is slow to find a good route for a leak.
fn costs_nothing(after: Board, before: Board, eye: Cell, target: Region?) -> Bool {
  claim result == is_no_worse(after, before, eye, target)

  :enclosed(gap_before) = explore(before.walls(), eye) else return true
  wanted = target else return after == before
  :enclosed(gap_after) = explore(after.walls(), eye) else return false
  likeness(Region.of(gap_after), wanted) >= likeness(Region.of(gap_before), wanted)
}
