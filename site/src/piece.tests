import random
import ./grid { Region, cell_count }
import ./helpers { any_design, any_pose, bottle, is_inside }
import ./outline { Bounds, Outline }
import ./sitters { Sitter }
import ./vector { middle_of }

// Places all the way round the outlines, no more than a tenth of a cell apart.
fn places_along(outlines: [Outline]) -> List<Vector> {
  var places = List<Vector>()
  for outline in outlines {
    for i, from in outline {
      to = outline[(i + 1) % outline.size]
      steps = ((to - from).length() * 10.0).to_int_clamped() + 1
      for step in 0..steps { places.push(from.toward(to, F64(step) / F64(steps))) }
    }
  }

  places
}

// A cell is covered if an outline goes through it or round it, and not if they all keep clear.
fn expect_cells_of(outlines: [Outline], covered: Region) {
  var grazed = Region()
  for place in places_along(outlines) {
    // A place that's right on a cell's side may be rounded either way.
    expect cells_around(place, 1e-9).any(cell => covered.has(cell))
    grazed.add_all(cells_around(place, 0.06))
  }

  Bounds { low, high } = Bounds.of(outlines)
  for cell in 0..cell_count {
    if grazed.has(cell) { continue }
    point = middle_of(cell)
    is_near = low.x < point.x < high.x and low.y < point.y < high.y
    expect covered.has(cell) == (is_near and outlines.any(outline => is_inside(point, outline)))
  }
}

fn cells_around(place: Vector, reach: F64) -> List<Cell> {
  [xy(-1, -1), xy(1, -1), xy(-1, 1), xy(1, 1)].filter_map(way => (place + way * reach).cell())
}

test "an object covers the cells that its drawn shape reaches, and no others" (seed: u32) {
  var rng = random.new(seed)
  (design, pose) = (any_design(edit rng), any_pose(edit rng))
  piece = Piece.at(0, design, pose) else {
    // No object is 160 cells across.
    expect min(pose.x, pose.y) < 80 or max(pose.x, pose.y) > 220
    return
  }

  expect_cells_of(piece.shape().outlines(), Region.of(piece.cells))
}

test "a target has the cells that its drawn profile reaches, and no others" {
  sitter = each(Sitter.all)
  expect_cells_of([sitter.profile()], sitter.target())
}

test "a pose turns an object clockwise about its middle, and puts that at the pose's place" {
  upright = bottle().shape().outlines()[0]
  turned = posed_shape(bottle(), Pose { x: 100, y: 200, angle: 90 }).outlines()[0]
  for i, point in upright {
    expect (turned[i] - xy(100.0 - point.y, 200.0 + point.x)).length() < 1e-9
  }
}
