// Works out where a pushed or turned object ends up. This only proposes, and the board decides.
import ./board { Board, has_same_objects, leaves_others }
import ./grid { Cell, Region, column_of, row_of, side }
import ./objects/design { Design }
import ./piece { Degrees, ObjectId, Piece, Pose }
import ./vector { Vector }

const middle = 150

// How far a turning object may shift to make room for itself.
const elbow_room = 14

// An object stays against an obstacle until it's pushed this far past it, and then it jumps over.
const jump_distance = 11.0
const landing_room = 8

// An object at one angle, which can be tried in many places without being generated again.
pub type Stencil { pub readonly cells: List<Cell>, left: Int, right: Int, top: Int, bottom: Int }

pub fn Stencil.new(design: Design, angle: Degrees) -> Stencil {
  piece = Piece.at(0, design, Pose { x: middle, y: middle, angle })
    else panic("an object is larger than the table")

  var left = middle, right = middle, top = middle, bottom = middle
  for cell in piece.cells {
    (left, right) = (min(left, column_of(cell)), max(right, column_of(cell)))
    (top, bottom) = (min(top, row_of(cell)), max(bottom, row_of(cell)))
  }

  Stencil { cells: piece.cells, left, right, top, bottom }
}

// What to add to each cell's number to have the middle here, or none if that's off the table.
pub fn Stencil.shift_to(self, x: Int, y: Int) -> Int? {
  (across, down) = (x - middle, y - middle)
  if @left + across < 0 or @right + across >= side { return none }
  if @top + down < 0 or @bottom + down >= side { return none }
  down * side + across
}

fn Stencil.fits(self, walls: Region, x: Int, y: Int) -> Bool {
  @shift_to(x, y) is some(shift) and not @cells.any(cell => walls.has(cell + shift))
}

// Just the outermost cells, which are all that matter in a small move.
pub fn Stencil.rim(self) -> Stencil {
  region = Region.of(@cells)
  Stencil { ..self, cells: @cells.filter(cell => region.is_rim(cell)) }
}

pub data Spot { x: Int, y: Int }

pub fn Spot.of(pose: Pose) -> Spot { Spot { x: pose.x, y: pose.y } }

// A pointer can be far off the table, but there's no need to follow it there.
pub fn Spot.near(point: Vector) -> Spot {
  Spot {
    x: point.x.round().to_int_clamped(0, side - 1),
    y: point.y.round().to_int_clamped(0, side - 1),
  }
}

pub fn Spot.distance_to(self, other: Spot) -> F64 { F64(@x - other.x).hypot(F64(@y - other.y)) }

// Whether the spot is in the square that reaches this far from `center`.
pub spec fn is_within(spot: Spot, reach: Int, center: Spot) -> Bool {
  (spot.x - center.x).abs() <= reach and (spot.y - center.y).abs() <= reach
}

// The spots in a square around `center`, with those nearest to `goal` first.
pub fn spots_around(center: Spot, reach: Int, goal: Spot, stride: Int = 1) -> List<Spot> {
  claim if stride == 1 {
    every spot in result { is_within(spot, reach, center) }
  }

  var spots = List<Spot>()
  for down in -reach..=reach {
    for across in -reach..=reach {
      spots.push(Spot { x: center.x + across * stride, y: center.y + down * stride })
    }
  }

  spots.sorted_by(spot => (spot.x - goal.x).pow(2) + (spot.y - goal.y).pow(2))
}

fn try_place(edit board: Board, id: ObjectId, design: Design, spot: Spot, angle: Degrees) -> Bool {
  piece = Piece.at(id, design, Pose { x: spot.x, y: spot.y, angle }) else return false
  board.place(piece)
}

fn place_at_first(
  edit board: Board,
  id: ObjectId,
  design: Design,
  angle: Degrees,
  spots: [Spot],
) -> Bool {
  claim leaves_others(board, old board, id)
  claim if result {
    board.pieces.get(id) is some(piece)
      and piece.design == design
      and piece.pose.angle == angle
      and spots.has(Spot.of(piece.pose))
  } else {
    identical(board, old board)
  }

  (stencil, walls) = (Stencil(design, angle), board.walls(ignored: id))
  for spot in spots {
    if stencil.fits(walls, spot.x, spot.y) and try_place(edit board, id, design, spot, angle) {
      return true
    }
  }

  false
}

// Sets an object down as near to `goal` as there's room. Returns false if there's none.
pub fn set_down(
  edit board: Board,
  id: ObjectId,
  design: Design,
  goal: Spot,
  angle: Degrees = 0,
) -> Bool {
  claim leaves_others(board, old board, id)
  claim if result {
    board.pieces.get(id) is some(piece) and piece.design == design and piece.pose.angle == angle
  } else {
    identical(board, old board)
  }

  anywhere = spots_around(Spot { x: middle, y: middle }, 36, goal, stride: 4)
  place_at_first(edit board, id, design, angle, [goal] + anywhere)
}

// Returns false, and leaves the object as it was, if there's no room to turn it. Through a long
// turn, an `anchor` brings it back to where it began once it has cleared an obstacle.
pub fn turn_to(edit board: Board, id: ObjectId, angle: Degrees, anchor: Spot? = none) -> Bool {
  claim has_same_objects(board, old board) and leaves_others(board, old board, id)
  claim if result {
    (old board).pose_of(id) is some(was)
      and board.pose_of(id) is some(now)
      and now.angle == angle
      and is_within(Spot.of(now), 14, anchor else Spot.of(was))
  } else {
    identical(board, old board)
  }

  piece = copy board.pieces.get(id) else return false
  here = anchor else Spot.of(piece.pose)
  place_at_first(edit board, id, piece.design, angle, spots_around(here, elbow_room, here))
}

// Pushes an object toward `goal`. It slides along whatever it meets.
pub fn slide(edit board: Board, id: ObjectId, goal: Spot) {
  claim has_same_objects(board, old board) and leaves_others(board, old board, id)
  claim board.pose_of(id)?.angle == (old board).pose_of(id)?.angle

  piece = copy board.pieces.get(id) else return
  (stencil, walls) = (Stencil(piece.design, piece.pose.angle), board.walls(ignored: id))
  var here = Spot.of(piece.pose)
  var trail: List<Spot> = [here]
  while step_toward(stencil, walls, here, goal) is some(next) {
    here = next
    trail.push(next)
  }

  if here.distance_to(goal) > jump_distance {
    landing =
      spots_around(goal, landing_room, goal).first_where(it => stencil.fits(walls, it.x, it.y))
    if landing is some(spot) and spot.distance_to(goal) + jump_distance < here.distance_to(goal) {
      trail.push(spot)
    }
  }

  // Rounding can give an object a row of cells that its stencil lacks, so the board may refuse it.
  for spot in reverse trail {
    if try_place(edit board, id, piece.design, spot, piece.pose.angle) { return }
  }
}

// A step may be two cells long, so that an object doesn't snag on the corners of cells.
fn step_toward(stencil: Stencil, walls: Region, here: Spot, goal: Spot) -> Spot? {
  for spot in spots_around(here, 2, goal) {
    if spot.distance_to(goal) >= here.distance_to(goal) { return none }
    if stencil.fits(walls, spot.x, spot.y) { return spot }
  }

  none
}
