// An object as it lies on the table.
import json { Json }
import ./footprint { footprint }
import ./grid { Cell, Coordinate, side }
import ./objects/design { Design }
import ./objects/shape { Shape }
import ./outline { lie_on_table }
import ./vector { Vector, heading, xy }

// An object's position on the shelf, which tells it from any other.
pub type ObjectId = Int where 0 <= it < 100
pub type Degrees = Int where 0 <= it < 360

// Where an object's middle is, and how far it's turned clockwise.
pub data Pose { x: Coordinate, y: Coordinate, angle: Degrees = 0 }
Pose is Json

pub fn Pose.center(self) -> Vector { xy(F64(@x), F64(@y)) }

// This is none if the middle would be off the table.
pub fn Pose.moved(self, across: Int, down: Int, turn: Int = 0) -> Pose? {
  Pose {
    x: try Coordinate.of(@x + across),
    y: try Coordinate.of(@y + down),
    angle: (@angle + turn).floor_mod(360),
  }
}

// The shorter way round from one angle to another, which is positive if that's clockwise.
pub fn turn_between(from: Int, to: Int) -> Int { (to - from + 180).floor_mod(360) - 180 }

pub fn posed_shape(design: Design, pose: Pose) -> Shape {
  var shape = design.shape()
  turn = heading(F64(pose.angle))
  shape.move_points(point => point.turned(turn) + pose.center())
  shape
}

fn cells_under(design: Design, pose: Pose) -> List<Cell>? {
  footprint(posed_shape(design, pose).outlines())
}

pub type Piece {
  pub readonly id: ObjectId,
  pub readonly design: Design,
  pub readonly pose: Pose,
  pub readonly cells: List<Cell>,
}
  // The cells that the rules go by are never those of an earlier pose.
  claim cells_under(@design, @pose) == some(@cells)

// This is none if any of the object would be off the table.
pub fn Piece.at(id: ObjectId, design: Design, pose: Pose) -> Piece? {
  claim (result is not none) == lie_on_table(posed_shape(design, pose).outlines())
  claim if result is some(piece) {
    piece.id == id and piece.design == design and piece.pose == pose
  }

  Piece { id, design, pose, cells: try cells_under(design, pose) }
}

// The knob that turns an object floats above its top, but stays on the table.
pub fn Piece.knob(self) -> Vector {
  reach = @design.shape().bounds().high.y + 13.0
  knob = @pose.center() + heading(F64(@pose.angle) - 90.0) * reach
  xy(knob.x.clamp(11.0, F64(side) - 11.0), knob.y.clamp(11.0, F64(side) - 11.0))
}

pub fn Piece.shape(self) -> Shape { posed_shape(@design, @pose) }
