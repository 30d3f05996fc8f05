import random
import ./helpers { any_design, any_pose, board_of, bottle_at, pose_of, roughly, score_of }
import ./moves { set_down }
import ./puzzle { answer_layout }
import ./sitters { Sitter }
import ./tabletop { Tabletop }

fn steps_between(board: Board, a: ObjectId, b: ObjectId) -> u8 {
  cells_of = board.pieces.values().map(piece => copy piece.cells)
  Nearness.to(cells_of[a], 50).of(cells_of[b])
}

test "an object clings to one that it nearly touches, which doesn't move" {
  var board = board_of([bottle_at(0, 100, 150), bottle_at(1, 140, 150)])
  cling(edit board, 1)
  expect steps_between(board, 0, 1) == 1
  expect pose_of(board, 0) == Pose { x: 100, y: 150 }
}

test "an object that's well clear of the others stays where it's left" {
  var board = board_of([bottle_at(0, 100, 150), bottle_at(1, 142, 150)])
  cling(edit board, 1)
  expect pose_of(board, 1) == Pose { x: 142, y: 150 }
}

// The score once the ring has shut, if it does.
fn push_until_shut(sitter: Sitter, seed: Int) -> Int? {
  score_of(try pushed_shut(roughly(sitter, seed), sitter.eye(), sitter.target()), sitter)
}

test "pushing shuts a rough ring, and leaves it a fair likeness" {
  set_time_limit(120s)
  expect push_until_shut(each(Sitter.all), each(1, 4)) is some(score) and score >= 85
}

test "pushing doesn't crush a ring that has an object missing" {
  sitter = each(Sitter.ada, Sitter.senator)
  var board = Tabletop.from_layout(answer_layout(sitter)).board
  board.remove(0)
  expect pushed_shut(board, sitter.eye(), sitter.target()) is none
}

// The answer, with one object drawn back a little.
fn cracked(sitter: Sitter, id: ObjectId, distance: F64) -> Tabletop {
  var tabletop = Tabletop.from_layout(answer_layout(sitter))
  center = pose_of(tabletop.board, id).center()
  tabletop.slide(id, Spot.near(center + (center - middle_of(sitter.eye())).unit() * distance))
  tabletop
}

// The spares are where a click on the shelf puts them.
fn cracked_beside_spares(sitter: Sitter, id: ObjectId, distance: F64) -> Board {
  var tabletop = cracked(sitter, id, distance)
  for spare in 0..tabletop.objects.size { expect tabletop.bring_out(spare, Spot { x: 40, y: 245 }) }
  tabletop.board
}

test "a spare object beside the ring doesn't keep a small crack from shutting" {
  scissors = answer_layout(:undertaker).entries.find_where(it => it.design.kind == :scissors)
    else panic("there are no scissors")

  board = cracked_beside_spares(:undertaker, scissors, 2.0)
  expect pushed_shut(board, Sitter.undertaker.eye(), none) is not none
}

test "pushing shuts any small crack in any sitter's ring, with the spares out on the table" {
  set_time_limit(120s)
  sitter = each(Sitter.all)
  for id, entry in answer_layout(sitter).entries {
    if entry.pose is none { continue }
    for distance in [2.0, 4.0, 6.0] {
      shut = pushed_shut(cracked_beside_spares(sitter, id, distance), sitter.eye(), sitter.target())
      expect shut is some(board) and score_of(board, sitter) is not none
    }
  }
}

test "pushing shuts a small crack, whatever else is lying outside the head" {
  set_time_limit(120s)
  sitter = each(Sitter.all)
  (ring, target) =
    (Tabletop.from_layout(answer_layout(sitter)).board.pieces.keys(), sitter.target())
  var rng = random.new(Int(sitter))
  for _ in 0..30 {
    var board = cracked(sitter, ring[rng.below(ring.size)], F64(rng.between(2, 5))).board
    for id in 20..23 {
      pose = any_pose(edit rng)
      if set_down(edit board, id, any_design(edit rng), Spot.of(pose), pose.angle)
          and board.pieces[id].cells.any(cell => target.has(cell)) {
        board.remove(id)
      }
    }

    expect pushed_shut(board, sitter.eye(), sitter.target()) is not none
  }
}
