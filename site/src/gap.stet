// Finds out whether the empty space around a cell is enclosed by walls, or leaks to the outside.
import ./grid { Cell, Region, are_neighbors, is_on_edge, neighbors_of }

pub type Space = covered | leaking(route: List<Cell>) | enclosed(gap: List<Cell>)

// A walk over empty cells, a side at a time, from the table's edge in to `start`.
pub spec fn is_leak(route: [Cell], walls: Region, start: Cell) -> Bool {
  route.size > 0
    and is_on_edge(route[0])
    and route[route.size - 1] == start
    and (every cell in route { not walls.has(cell) })
    and (every i in 1..route.size { are_neighbors(route[i - 1], route[i]) })
}

// The gap is empty, keeps clear of the table's edge, and has nothing but walls around it.
pub spec fn is_sealed(gap: [Cell], walls: Region) -> Bool {
  every cell in gap {
    not walls.has(cell)
      and not is_on_edge(cell)
      and (every next: Cell {
        if are_neighbors(cell, next) { walls.has(next) or gap.has(next) }
      })
  }
}

// The gap is one space and not several: each cell after `start` adjoins an earlier one.
pub spec fn is_one_space(gap: [Cell], start: Cell) -> Bool {
  gap.size > 0
    and gap[0] == start
    and (every i in 1..gap.size {
      any earlier in 0..i { are_neighbors(gap[earlier], gap[i]) }
    })
}

pub spec fn is_true_of(space: Space, walls: Region, start: Cell) -> Bool {
  match space {
    :covered => walls.has(start)
    :leaking(route) => is_leak(route, walls, start)
    :enclosed(gap) => is_sealed(gap, walls) and is_one_space(gap, start)
  }
}

// Floods outward from `start`, nearest cells first, so a leak's route is a shortest one.
pub fn explore(walls: Region, start: Cell) -> Space {
  claim is_true_of(result, walls, start)

  if walls.has(start) { return :covered }

  var reached: List<Cell> = [start], sources: List<Size> = [0]
  var seen = Region()
  seen.add(start)
  var done: Size = 0
  while done < reached.size {
    invariant every cell: Cell { seen.has(cell) == reached.has(cell) }

    // The cells that are done have no way out, so once all are done, the gap is sealed.
    invariant every i in 0..done {
      not is_on_edge(reached[i])
        and (every next: Cell {
          if are_neighbors(reached[i], next) { walls.has(next) or seen.has(next) }
        })
    }

    cell = reached[done]
    if is_on_edge(cell) { return :leaking(trace_back(reached, sources, done)) }
    for next in neighbors_of(cell) {
      if not walls.has(next) and not seen.has(next) {
        seen.add(next)
        reached.push(next)
        sources.push(done)
      }
    }

    done += 1
  }

  :enclosed(reached)
}

// `sources[i]` is the position in `reached` of the cell that the flood came from.
spec fn is_linked(reached: [Cell], sources: [Size]) -> Bool {
  sources.size == reached.size
    and (every i in 1..reached.size {
      sources[i] < i and are_neighbors(reached[sources[i]], reached[i])
    })
}

fn trace_back(reached: [Cell], sources: [Size], from: Size) -> List<Cell> {
  proved require from < reached.size and is_linked(reached, sources)
  claim result.size > 0 and result[0] == reached[from] and result[result.size - 1] == reached[0]
  claim every cell in result { reached.has(cell) }
  claim every i in 1..result.size { are_neighbors(result[i - 1], result[i]) }

  var route: List<Cell> = [reached[from]], position = from
  while position > 0 {
    invariant route[0] == reached[from] and route[route.size - 1] == reached[position]

    position = sources[position]
    route.push(reached[position])
  }

  route
}

// A gap that's called sealed never has a way out, however winding.
pub proof fn nothing_escapes(gap: [Cell], walls: Region, start: Cell, route: [Cell]) {
  require is_sealed(gap, walls) and gap.has(start)
  claim not is_leak(route, walls, start)
}

// A sealed gap has every cell of any empty space that starts within it.
pub proof fn holds_all(gap: [Cell], space: [Cell], walls: Region, start: Cell) {
  require is_sealed(gap, walls) and gap.has(start)
  require is_one_space(space, start) and every cell in space { not walls.has(cell) }
  claim every cell in space { gap.has(cell) }

  if space.size > 1 { holds_all(gap, space[..space.size - 1], walls, start) }
}
