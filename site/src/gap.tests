import ./helpers { block, cell, fence }

test "walls that meet at their corners enclose just the cells between them" {
  :enclosed(gap) = explore(Region.of(fence(10, 20, 5)), cell(12, 22)) else panic("not enclosed")
  expect gap.sorted() == block(10, 20, 5, 5)
}

test "a leak's route goes through the one missing cell" {
  hole = each(fence(10, 20, 3))
  walls = Region.of(fence(10, 20, 3).filter(it => it != hole))
  :leaking(route) = explore(walls, cell(11, 21)) else panic("not leaking")
  expect route.has(hole)
}

test "of two enclosed gaps, only the one around the start is found" {
  walls = Region.of(fence(10, 20, 5) + fence(16, 20, 9))
  :enclosed(gap) = explore(walls, cell(12, 22)) else panic("not enclosed")
  expect gap.size == 25
}

test "the table's edge isn't a wall" {
  walls = Region.of(block(0, 5, 6, 1) + block(5, 0, 1, 5))
  expect explore(walls, cell(2, 2)) is :leaking(_)
}

expect explore(Region.of([cell(4, 4)]), cell(4, 4)) == :covered
expect explore(Region(), cell(0, 7)) == :leaking([cell(0, 7)])
