import ./helpers { board_of, bottle, bottle_at, cell }
import ./piece { Pose }

test "objects may touch, but not overlap" {
  var board = board_of([bottle_at(0, 100, 150)])
  expect not board.place(bottle_at(1, 135, 150))
  expect board.pieces.size == 1
  expect board.place(bottle_at(1, 136, 150))
}

test "placing an object again moves it, and it isn't in its own way" {
  var board = board_of([bottle_at(0, 100, 150)])
  expect board.place(bottle_at(0, 120, 150))
  expect board.pieces.size == 1
  expect board.owner_of(cell(90, 170)) is none and board.owner_of(cell(130, 170)) == 0
}

test "an object that's taken off leaves its room free" {
  var board = board_of([bottle_at(0, 100, 150)])
  board.remove(0)
  expect board.place(bottle_at(1, 100, 150))
}

test "no part of an object may hang off the table" {
  expect Piece.at(0, bottle(), Pose { x: 18, y: 150 }) is not none
  expect Piece.at(0, bottle(), Pose { x: 17, y: 150 }) is none
  expect Piece.at(0, bottle(), Pose { x: 18, y: 150, angle: 90 }) is none
}
