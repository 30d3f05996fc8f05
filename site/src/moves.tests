import random
import ./helpers { any_design, any_pose, board_of, bottle, bottle_at, pose_of }

fn two_bottles() -> Board { board_of([bottle_at(0, 60, 150), bottle_at(1, 150, 150)]) }

test "an object with nothing in its way goes where it's pushed" {
  var board = two_bottles()
  slide(edit board, 0, Spot { x: 41, y: 77 })
  expect pose_of(board, 0) == Pose { x: 41, y: 77 }
}

test "an object that's pushed into another stops against it, and the other stays put" {
  var board = two_bottles()
  slide(edit board, 0, Spot { x: 119, y: 150 })
  expect pose_of(board, 0) == Pose { x: 114, y: 150 }
  expect pose_of(board, 1) == Pose { x: 150, y: 150 }
}

test "an object that's pushed well past another jumps over it" {
  var board = two_bottles()
  slide(edit board, 0, Spot { x: 200, y: 150 })
  expect pose_of(board, 0) == Pose { x: 200, y: 150 }
}

test "an object slides along the table's edge" {
  var board = two_bottles()
  slide(edit board, 0, Spot { x: -500, y: 90 })
  expect pose_of(board, 0) == Pose { x: 18, y: 90 }
}

test "a turning object shifts to make room, or else stays as it was" {
  var board = board_of([bottle_at(0, 35, 150)])
  expect turn_to(edit board, 0, 90)
  expect pose_of(board, 0).angle == 90 and 44 <= pose_of(board, 0).x <= 45

  var tight = board_of([bottle_at(0, 18, 150), bottle_at(1, 54, 150)])
  expect not turn_to(edit tight, 0, 90)
  expect pose_of(tight, 0) == Pose { x: 18, y: 150 }
}

test "objects are set down in the free room until there's none" {
  var board = Board(), count = 0
  while set_down(edit board, count, bottle(), Spot { x: 150, y: 150 }) { count += 1 }
  expect count >= 15 and board.pieces.size == count
  expect pose_of(board, 0) == Pose { x: 150, y: 150 }
}

// This goblet's stencil fits at y = 30, but rounding puts its outline a hair over the edge there.
// The step before that is two cells back.
test "an object that can't quite go where its stencil stops still slides up to there" {
  goblet = Design { kind: :goblet, recipe: "xuucmocjucmipfdutxnoywcm" }
  var board = Board()
  expect set_down(edit board, 0, goblet, Spot { x: 150, y: 150 }, 90)
  slide(edit board, 0, Spot { x: 150, y: 0 })
  expect pose_of(board, 0) == Pose { x: 150, y: 32, angle: 90 }
}

test "any object that's pushed at any edge of an empty table ends up against it" (seed: u32) {
  var rng = random.new(seed)
  (design, angle) = (any_design(edit rng), any_pose(edit rng).angle)
  for (across, down) in [(-1, 0), (1, 0), (0, -1), (0, 1)] {
    var board = Board()
    expect set_down(edit board, 0, design, Spot { x: 150, y: 150 }, angle)
    slide(edit board, 0, Spot { x: 150 + 149 * across, y: 150 + 149 * down })

    // Rounding can leave it one cell short.
    beyond = pose_of(board, 0).moved(2 * across, 2 * down) else continue
    expect Piece.at(0, design, beyond) is none
  }
}

test "a push never takes an object farther from where it's pushed" (seed: u32) {
  var rng = random.new(seed), board = Board()
  for id in 0..5 {
    pose = any_pose(edit rng)
    _ = set_down(edit board, id, any_design(edit rng), Spot.of(pose), pose.angle)
  }

  for id in board.pieces.keys() {
    goal = Spot.of(any_pose(edit rng))
    before = Spot.of(pose_of(board, id)).distance_to(goal)
    slide(edit board, id, goal)
    expect Spot.of(pose_of(board, id)).distance_to(goal) <= before
  }
}
