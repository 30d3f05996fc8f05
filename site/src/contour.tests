import ./helpers { block }
import ./outline { Bounds, winding_area }

test "a block's outline runs along its cells' outer sides" {
  [outline] = contours(block(10, 20, 30, 15)) else panic("not one outline")
  expect Bounds.of([outline]) == Bounds { low: xy(10, 20), high: xy(40, 35) }
  expect (winding_area(outline) / 2.0).is_near(450.0, 5.0)
}

test "an object within the gap gets an outline that runs the other way" {
  island = block(20, 20, 10, 10)
  [outside, inside] =
    contours(block(10, 10, 30, 30).filter(it => not island.has(it))) else panic("not two outlines")

  expect winding_area(outside) > 0.0 and winding_area(inside) < 0.0
  expect Bounds.of([inside]) == Bounds { low: xy(20, 20), high: xy(30, 30) }
}

type Place = Int where 0 <= it < 6

// These blocks overlap, ring holes and meet at their corners, as a ragged gap does.
test "the outlines of any cells go round their area, holes and all" (
  corners: List<(Place, Place)>,
) {
  cells = Set.of(corners.flat_map(((x, y)) => block(20 * x, 20 * y, 20, 20))).keys()
  area = contours(cells).sum(outline => winding_area(outline) / 2.0)

  // Each of a block's corners is rounded off by about one cell.
  expect area.is_near(F64(cells.size), 5.0 * F64(cells.size / 400))
}
