import ./grid { Cell, cell_at, column_of, row_of }

// A place or a direction, measured in cells, with y pointing down.
pub data Vector { x: F64 = 0.0, y: F64 = 0.0 }
pub Vector is vector

pub fn xy(x: F64, y: F64) -> Vector { Vector { x, y } }

// The unit vector at this angle, clockwise from the right.
pub fn heading(degrees: F64) -> Vector {
  xy(degrees.to_radians().cos(), degrees.to_radians().sin())
}

pub fn middle_of(cell: Cell) -> Vector { xy(F64(column_of(cell)) + 0.5, F64(row_of(cell)) + 0.5) }

pub spec fn Vector.is_on_table(self) -> Bool { 0.0 <= @x < 300.0 and 0.0 <= @y < 300.0 }

pub fn Vector.cell(self) -> Cell? {
  claim (result is not none) == @is_on_table()

  cell_at(try whole_part(@x), try whole_part(@y))
}

fn whole_part(coordinate: F64) -> Int? {
  claim (result is some(whole) and 0 <= whole < 300) == (0.0 <= coordinate < 300.0)

  prove if coordinate < 0.0 { coordinate.floor() <= -1.0 }
  coordinate.floor().to_int()
}

pub fn Vector.length(self) -> F64 { (@x * @x + @y * @y).sqrt() }
pub fn Vector.degrees(self) -> F64 { @y.atan2(@x).to_degrees() }

pub fn Vector.unit(self) -> Vector {
  if @length() == 0.0 { self } else { self / @length() }
}

pub fn Vector.mirrored(self) -> Vector { xy(-@x, @y) }
pub fn Vector.toward(self, other: Vector, share: F64) -> Vector { self + (other - self) * share }

// Turns this about the origin, by the angle of a unit vector.
pub fn Vector.turned(self, turn: Vector) -> Vector {
  xy(@x * turn.x - @y * turn.y, @x * turn.y + @y * turn.x)
}

// A quarter turn counterclockwise, which points out of an outline that runs clockwise.
pub fn Vector.left(self) -> Vector { xy(@y, -@x) }
