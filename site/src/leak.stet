// Makes a leak easy to see: it takes a roomy way out if there is one, in straight stretches.
import ./gap { explore, is_leak }
import ./grid { Cell, Region, cell_at, cell_count, column_of, is_on_edge, row_of }
import ./sight { is_clear_line, is_in_sight }

// A route keeps this far from the objects, or else the next that it can.
const margins = [6, 2]
const widest_pinch = 26

// The two covered cells that face each other where a route is narrowest.
pub data Pinch { one_side: Cell, other_side: Cell }

// `bends` are the ends of the straight stretches, from the eye outward.
pub data Leak { route: List<Cell>, bends: List<Cell>, pinch: Pinch? }

// Straight lines through the bends lead from the eye to the table's edge, and cross no wall.
pub spec fn is_way_out(bends: [Cell], walls: Region, eye: Cell) -> Bool {
  bends.size > 0
    and bends[0] == eye
    and is_on_edge(bends[bends.size - 1])
    and (every bend in bends { not walls.has(bend) })
    and (every i in 1..bends.size { is_clear_line(bends[i - 1], bends[i], walls) })
}

pub fn Leak.new(walls: Region, eye: Cell, shortest: [Cell]) -> Leak {
  proved require is_leak(shortest, walls, eye)
  claim is_leak(result.route, walls, eye)
  claim is_way_out(result.bends, walls, eye)
  claim if result.pinch is some(pinch) { walls.has(pinch.one_side) and walls.has(pinch.other_side) }

  for margin in margins {
    padded = thickened(walls, margin)
    if explore(padded, eye) is :leaking(route) {
      return Leak { route, bends: bends_of(route, padded), pinch: pinch_of(route, walls) }
    }
  }

  Leak { route: shortest, bends: bends_of(shortest, walls), pinch: pinch_of(shortest, walls) }
}

fn thickened(walls: Region, margin: Int) -> Region {
  claim every cell: Cell {
    if walls.has(cell) { result.has(cell) }
  }

  var padded = copy walls
  padded.add_all(fringe(walls, margin))
  padded
}

// The cells within `margin` of a wall, which a circle sweeps out as it goes along the wall's rim.
fn fringe(walls: Region, margin: Int) -> List<Cell> {
  circle = circle_of(margin)
  var cells = List<Cell>()
  for cell in 0..cell_count {
    if not walls.is_rim(cell) { continue }
    for (across, down) in circle {
      if cell_at(column_of(cell) + across, row_of(cell) + down) is some(near) { cells.push(near) }
    }
  }

  cells
}

fn circle_of(radius: Int) -> List<(Int, Int)> {
  var steps = List<(Int, Int)>()
  for down in -radius..=radius {
    for across in -radius..=radius {
      if (radius - 1).pow(2) < across * across + down * down <= radius * radius {
        steps.push((across, down))
      }
    }
  }

  steps
}

// Pulls the route taut, like a string.
fn bends_of(route: [Cell], walls: Region) -> List<Cell> {
  proved require route.size > 0 and is_leak(route, walls, route[route.size - 1])
  claim is_way_out(result, walls, route[route.size - 1])

  var position = route.size - 1
  var bends: List<Cell> = [route[position]]
  while position > 0 {
    invariant bends[0] == route[route.size - 1] and bends[bends.size - 1] == route[position]
    invariant every bend in bends { not walls.has(bend) }

    // Each stretch ends at a cell that's in sight, or else at the route's next, which always is.
    invariant every i in 1..bends.size { is_clear_line(bends[i - 1], bends[i], walls) }

    from = route[position]
    position = route[..position].find_where(to => is_in_sight(from, to, walls)) else position - 1
    bends.push(route[position])
  }

  bends
}

fn pinch_of(route: [Cell], walls: Region) -> Pinch? {
  var narrowest: Pinch? = none, least = widest_pinch * widest_pinch
  for cell in route {
    for (across, down) in [(1, 0), (0, 1), (1, 1), (1, -1)] {
      one_side = first_wall(cell, across, down, walls) else continue
      other_side = first_wall(cell, -across, -down, walls) else continue
      span = (column_of(one_side) - column_of(other_side)).pow(2)
        + (row_of(one_side) - row_of(other_side)).pow(2)
      if span < least { (narrowest, least) = (Pinch { one_side, other_side }, span) }
    }
  }

  narrowest
}

fn first_wall(from: Cell, across: Int, down: Int, walls: Region) -> Cell? {
  claim if result is some(cell) { walls.has(cell) }

  for steps in 1..widest_pinch {
    cell = try cell_at(column_of(from) + across * steps, row_of(from) + down * steps)
    if walls.has(cell) { return cell }
  }

  none
}
