import random
import ../footprint { footprint }
import ../gap { explore }
import ../grid { Region, cell_count }
import ../vector { xy }
import ./recipe { random_recipe, recipe_size }

// An object in two parts would have a crack that the player could never close.
fn expect_one_solid_of_a_fair_size(design: Design) {
  var shape = design.shape()
  extent = shape.bounds().extent()
  expect 35.0 < max(extent.x, extent.y) < 160.0

  shape.move_points(point => point + xy(150, 150))
  cells = footprint(shape.outlines()) else panic("off the table")
  solid = Region.of(cells)
  var around = Region()
  for cell in 0..cell_count {
    if not solid.has(cell) { around.add(cell) }
  }

  :enclosed(joined) = explore(around, cells[0]) else panic("it reaches the edge")
  expect joined.size == cells.size
}

test "the least and the greatest recipes make solid objects" {
  recipe = each("a", "z").repeat(recipe_size)
  expect_one_solid_of_a_fair_size(Design { kind: each(Kind.all), recipe })
}

test "a random recipe makes a solid object" (kind: Kind, seed: u32) {
  var rng = random.new(seed)
  expect_one_solid_of_a_fair_size(Design { kind, recipe: random_recipe(edit rng) })
}
