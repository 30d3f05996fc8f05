import ./grid { cell_count, column_of }

test "a target is a head of a fair size, with its eye inside and toward the front" {
  sitter = each(Sitter.all)
  target = sitter.target()
  var area = 0
  for cell in 0..cell_count {
    if target.has(cell) { area += 1 }
  }

  expect 12_000 < area < 20_000
  expect target.has(sitter.eye())
  expect (column_of(sitter.eye()) < side / 2) == sitter.faces_left
}
