import ./grid { is_on_edge }
import ./helpers { block, cell, fence, roughly }
import ./sitters { Sitter }
import ./vector { middle_of }

// A pen of 60 by 60 cells, with holes in its fence.
fn pen_without(holes: [Cell]) -> Region {
  Region.of(fence(100, 100, 60).filter(it => not holes.has(it)))
}

fn leak_from(walls: Region, eye: Cell) -> Leak {
  :leaking(route) = explore(walls, eye) else panic("not leaking")
  Leak(walls, eye, route)
}

test "a wide opening is shown in place of a nearer crack" {
  leak = leak_from(pen_without([cell(99, 130)] + block(160, 120, 1, 20)), cell(110, 130))
  expect leak.route.any(it => column_of(it) == 160)
  expect leak.pinch == Pinch { one_side: cell(160, 140), other_side: cell(160, 119) }
}

test "a crack of one cell is found and pointed out" {
  leak = leak_from(pen_without([cell(140, 160)]), cell(110, 110))
  expect leak.route.has(cell(140, 160))
  expect leak.pinch == Pinch { one_side: cell(141, 160), other_side: cell(139, 160) }
}

test "an empty table leaks in one straight line" {
  leak = leak_from(Region(), cell(200, 150))
  expect leak.bends == [cell(200, 150), cell(299, 150)] and leak.pinch is none
}

test "the straight stretches run from the eye to the edge, and cross no wall" {
  walls = pen_without(each([cell(140, 160)].list(), block(99, 104, 1, 6), block(130, 99, 15, 1)))
  eye = each(cell(110, 110), cell(155, 150), cell(100, 159))
  expect_a_way_out(leak_from(walls, eye).bends, walls, eye)
}

test "so do those out of a rough ring, and there are far fewer of them than cells" {
  sitter = each(Sitter.all)
  board = roughly(sitter, each(1, 4))
  leak = leak_from(board.walls(), sitter.eye())
  expect_a_way_out(leak.bends, board.walls(), sitter.eye())
  expect leak.bends.size * 10 < leak.route.size

  // The ring that's drawn at the pinch points to a crack between two objects.
  expect leak.pinch is some(pinch)
    and board.owner_of(pinch.one_side) != board.owner_of(pinch.other_side)
}

fn expect_a_way_out(bends: [Cell], walls: Region, eye: Cell) {
  expect bends[0] == eye and is_on_edge(bends[bends.size - 1])
  for i in 1..bends.size {
    for step in 0..=997 {
      point = middle_of(bends[i - 1]).toward(middle_of(bends[i]), F64(step) / 997.0)
      expect point.cell() is some(crossed) and not walls.has(crossed)
    }
  }
}
