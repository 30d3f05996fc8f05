import ./helpers { block, cell }
import ./outline { box, disc, ring }
import ./vector { middle_of, xy }

expect footprint([box(10.2, 20.9, 13.1, 22.5)]) == block(10, 20, 4, 3)
expect footprint([box(-0.1, 5.0, 8.0, 8.0)]) is none
expect footprint([box(290.0, 290.0, 299.9, 300.0)]) is none
expect footprint([box(298.5, 298.5, 299.9, 299.9)]) == block(298, 298, 2, 2)

test "a sliver that misses every cell's middle still covers the cells that it crosses" {
  expect footprint([box(5.1, 5.1, 7.9, 5.2)]) == block(5, 5, 3, 1)
}

test "shapes that are 2.82 cells apart can touch, since the cells that they cover meet at a corner" {
  (near, far) = (xy(10.001, 10.001), xy(11.999, 11.999))
  expect (far - near).length() > 2.82
  expect footprint([box(8.5, 8.5, near.x, near.y)]) == block(8, 8, 3, 3)
  expect footprint([box(far.x, far.y, 13.5, 13.5)]) == block(11, 11, 3, 3)
}

test "outlines that run in opposite directions don't cancel out" {
  square = box(10.5, 10.5, 19.5, 19.5)
  expect footprint([square, square.reversed()]) == block(10, 10, 10, 10)
}

test "a ring has a hole" {
  cells = footprint([ring(xy(50.5, 50.5), 10.0, 10.0, 3.0)]) else panic("off the table")
  expect not cells.has(cell(50, 50)) and cells.has(cell(50, 42))
}

test "a disc covers the cells that it reaches, and no others" (across: u8, down: u8) {
  center = xy(30.0 + F64(across) / 256.0, 30.0 + F64(down) / 256.0)
  cells = footprint([disc(center, 8.0)]) else panic("off the table")
  for near in block(20, 20, 22, 22) {
    offset = middle_of(near) - center
    reach = xy(max(offset.x.abs() - 0.5, 0.0), max(offset.y.abs() - 0.5, 0.0)).length()

    // The disc is a polygon, whose sides are up to 0.04 inside the circle.
    if reach < 7.96 { expect cells.has(near) }
    if reach > 8.001 { expect not cells.has(near) }
  }
}
