// Closes the small cracks between objects, which would be tedious to close by hand.
import ./board { Board, has_same_objects, leaves_others }
import ./crack { has_one_cell_crack, is_best_step_from, shut_by_one_step }
import ./drift { all_stay_near, stays_within }
import ./gap { explore, is_sealed }
import ./grid { Cell, Region }
import ./moves { Spot, Stencil, is_within, spots_around }
import ./nearness { Nearness }
import ./piece { ObjectId, Piece, Pose, turn_between }
import ./vector { Vector, middle_of }

// The widest cracks, in cells, that close when an object is let go and when all are pushed
// together.
const cling_reach = 5
const push_reach = 18

const most_rounds = 40
const most_drift = 16
const most_turn = 16

data Lean { toward: Vector, strength: F64 }

// An object that's let go settles against those that it nearly touches.
pub fn cling(edit board: Board, id: ObjectId) {
  claim has_same_objects(board, old board) and leaves_others(board, old board, id)
  claim stays_within(6, board, old board, id)

  for _ in 0..3 { tighten(edit board, id, cling_reach, none) }
}

// Pushes the objects together until the gap around the eye is closed. It's none if that can't be
// done without carrying some object far from where the player put it.
pub fn pushed_shut(board: Board, eye: Cell, target: Region?) -> Board? {
  claim if result is some(shut) {
    any gap: List<Cell> { is_sealed(gap, shut.walls()) and gap.has(eye) }
  }

  claim if result is some(shut) { has_same_objects(shut, board) and all_stay_near(shut, board) }

  // Only a leak is pushed. There's nothing to gain with a closed ring, and its likeness could fall.
  claim match explore(board.walls(), eye) {
    :enclosed(_) => result == board
    :covered => result is none
    :leaking(_) => true
  }

  // If one object's move of one cell would shut the leak, the best such move is all that's made.
  claim if explore(board.walls(), eye) is :leaking(_) and has_one_cell_crack(board, eye, target) {
    result is some(shut) and is_best_step_from(shut, board, eye, target)
  }

  match explore(board.walls(), eye) {
    :enclosed(_) => return copy board
    :covered => return none
    :leaking(route) => if shut_by_one_step(board, eye, target, route) is some(shut) { return shut }
  }

  // From far off, a spare object can draw the ring out of shape, so the second try ignores all but
  // the nearest neighbors.
  if shut_within(push_reach, board, eye) is some(shut) { return shut }
  shut_within(cling_reach, board, eye)
}

fn shut_within(reach: u8, board: Board, eye: Cell) -> Board? {
  var pushed = copy board
  for round in 0..most_rounds {
    push_round(edit pushed, eye, round, reach)
    if has_drifted(board, pushed) { return none }
    if explore(pushed.walls(), eye) is :enclosed(_) { return pushed }
  }

  none
}

fn has_drifted(before: Board, after: Board) -> Bool {
  claim result == not all_stay_near(after, before)

  after.pieces.any((id, piece) => {
    was = before.pose_of(id) else return false
    (across, down) = (piece.pose.x - was.x, piece.pose.y - was.y)
    across * across + down * down > most_drift * most_drift
      or turn_between(was.angle, piece.pose.angle).abs() > most_turn
  })
}

// Each object takes one small step. They lean toward the eye, harder in each round, so a ring that
// has stuck with a crack in it shrinks until that shuts.
fn push_round(edit board: Board, eye: Cell, round: Int, reach: u8) {
  claim has_same_objects(board, old board)

  for id in board.pieces.keys().sorted() {
    tighten(edit board, id, reach, Lean {
      toward: middle_of(eye),
      strength: 0.1 + 0.04 * F64(round),
    })
  }
}

fn tighten(edit board: Board, id: ObjectId, reach: u8, lean: Lean?) {
  claim has_same_objects(board, old board) and leaves_others(board, old board, id)
  claim stays_within(2, board, old board, id)

  piece = copy board.pieces.get(id) else return
  neighbors = neighbors_within(board, piece, reach)
  if neighbors.is_empty() { return }

  var best = piece.pose, least = F64.infinity()
  here = Spot.of(piece.pose)
  for turn in [0, -1, 1, -2, 2] {
    // The best pose so far is one small step away.
    invariant is_within(Spot.of(best), 2, here)
      and turn_between(piece.pose.angle, best.angle).abs() <= 2

    angle = (piece.pose.angle + turn).floor_mod(360)
    rim = Stencil(piece.design, angle).rim()
    for spot in spots_around(here, 2, here) {
      // Trying another spot keeps it so.
      invariant is_within(Spot.of(best), 2, here)
        and turn_between(piece.pose.angle, best.angle).abs() <= 2

      shift = rim.shift_to(spot.x, spot.y) else continue
      pose = Pose { x: spot.x, y: spot.y, angle }
      effort = spot.distance_to(here) * 0.2 + F64(turn.abs()) * 0.15
      inward = lean.map(it => (pose.center() - it.toward).length() * it.strength) else 0.0
      cost = neighbors.sum(near => crack_cost(near.of(rim.cells, shift))) + effort + inward
      if cost < least { (best, least) = (pose, cost) }
    }
  }

  if Piece.at(id, piece.design, best) is some(moved) { _ = board.place(moved) }
}

fn neighbors_within(board: Board, piece: Piece, reach: u8) -> List<Nearness> {
  around = Nearness.to(piece.cells, reach + 2)
  var neighbors = List<Nearness>()
  for id, other in board.pieces {
    if id != piece.id and around.of(other.cells) <= reach + 1 {
      neighbors.push(Nearness.to(other.cells, reach + 6))
    }
  }

  neighbors
}

// Squaring shares a wide crack out among its neighbors, which can then each close a little of it.
fn crack_cost(steps: u8) -> F64 {
  if steps == 0 { F64.infinity() } else { F64(steps - 1).powi(2) }
}
