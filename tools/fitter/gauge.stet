// Measures how badly objects fit a profile. Costs are areas, in cells, and count for more at the
// front of the face, which is what makes it somebody.
import /site/src/board { Board }
import /site/src/gap { explore }
import /site/src/grid { Cell, Region, cell_count, side }
import /site/src/outline { winding_area }
import /site/src/sitters { Sitter }
import /site/src/vector { Vector, middle_of }

pub const ray_length = 24

// A line that goes straight out from the profile, until it meets an object.
pub data Ray { start: Vector, direction: Vector, weight: F64, length: u8 }
data Crossing { ray: Size, depth: u8 }

pub type Gauge {
  pub readonly rays: List<Ray>,
  crossings: List<List<Crossing>>,
  weights: List<F64>,
  target: Region,
  target_weight: F64,
  eye: Cell,
}

pub fn Gauge.new(sitter: Sitter) -> Gauge {
  target = sitter.target()
  weights = List.filled_by(cell_count, cell => weight_at(sitter, middle_of(cell)))
  var rays = List<Ray>(), crossings = List.filled(cell_count, List<Crossing>())
  for (start, direction) in normals(sitter.profile()) {
    var length: u8 = 0
    while length < ray_length {
      cell = (start + direction * (F64(length) + 1.5)).cell() else break
      if target.has(cell) { break }
      crossings[cell].push(Crossing { ray: rays.size, depth: length })
      length += 1
    }

    rays.push(Ray { start, direction, weight: weight_at(sitter, start), length })
  }

  var target_weight = 0.0
  for cell in 0..cell_count {
    if target.has(cell) { target_weight += weights[cell] }
  }

  Gauge { rays, crossings, weights, target, target_weight, eye: sitter.eye() }
}

fn weight_at(sitter: Sitter, point: Vector) -> F64 {
  forward = if sitter.faces_left { F64(side) - point.x } else { point.x }
  if forward < 176.0 or point.y < 104.0 or point.y > 212.0 { return 1.0 }
  is_nose_or_mouth = 138.0 < point.y < 190.0
  if is_nose_or_mouth { 10.0 } else { 4.0 }
}

// A point for each cell's length of the outline, with the direction that's outward there.
fn normals(outline: [Vector]) -> List<(Vector, Vector)> {
  var found = List<(Vector, Vector)>(), from = outline[outline.size - 1], along = 0.0
  sense = winding_area(outline).sign()
  for to in outline {
    forward = (to - from).unit()
    while along < (to - from).length() {
      found.push((from + forward * along, forward.left() * sense))
      along += 1.0
    }

    along -= (to - from).length()
    from = to
  }

  found
}

pub fn Gauge.open_depths(self) -> List<u8> { @rays.map(ray => ray.length) }

pub fn Gauge.shorten(self, edit depths: List<u8>, cells: [Cell]) {
  for cell in cells {
    for crossing in @crossings[cell] {
      depths[crossing.ray] = min(depths[crossing.ray], crossing.depth)
    }
  }
}

// About how much room is left between the profile and the objects.
pub fn Gauge.slack(self, depths: [u8]) -> F64 {
  var cost = 0.0
  for i, ray in @rays { cost += ray.weight * F64(depths[i]) }
  cost
}

// How much of the face the cells cover.
pub fn Gauge.intrusion(self, cells: [Cell]) -> F64 {
  var cost = 0.0
  for cell in cells {
    if @target.has(cell) { cost += @weights[cell] }
  }

  cost
}

// How much the real gap differs from the target, or none if it isn't enclosed.
pub fn Gauge.error(self, board: Board) -> F64? {
  :enclosed(cells) = explore(board.walls(), @eye) else return none
  var cost = @target_weight
  for cell in cells {
    cost += if @target.has(cell) { -@weights[cell] } else { @weights[cell] }
  }

  cost
}
