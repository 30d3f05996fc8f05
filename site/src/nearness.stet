// Measures how far apart objects are.
import ./grid { Cell, cell_at, cell_count, column_of, row_of }

// How many king's moves each cell is from an object, up to a limit.
pub type Nearness { steps: List<u8>, limit: u8 }

pub fn Nearness.to(cells: [Cell], limit: u8) -> Nearness {
  var steps = List.filled(cell_count, limit)
  for cell in cells { steps[cell] = 0 }

  var front = cells.list()
  for distance in 1..limit {
    var next_front = List<Cell>()
    for cell in front {
      for down in -1..=1 {
        for across in -1..=1 {
          next = cell_at(column_of(cell) + across, row_of(cell) + down) else continue
          if steps[next] == limit {
            steps[next] = distance
            next_front.push(next)
          }
        }
      }
    }

    front = next_front
  }

  Nearness { steps, limit }
}

// This is 0 if the cells overlap the object, and 1 if they touch it. With `shift`, it's as if that
// had been added to each cell's number, and the cells have to stay on the table.
pub fn Nearness.of(self, cells: [Cell], shift: Int = 0) -> u8 {
  var least = @limit
  for cell in cells { least = min(least, @steps[cell + shift]) }
  least
}
