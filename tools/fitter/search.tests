import random

test "a round of the search takes up most of the slack, and uses each kind once at most" {
  set_time_limit(120s)
  var rng = random.new(1)
  gauge = Gauge(:ada)
  pieces = rough_out(gauge, [:goblet, :banana, :key, :pipe], 1, edit rng)
  expect total_cost(gauge, pieces) < total_cost(gauge, []) * 0.7
  expect Set.of(pieces.map(piece => piece.design.kind)).size == pieces.size
}

test "a ring with nothing in it doesn't close" {
  var rng = random.new(1)
  expect close_ring(Gauge(:ada), [], edit rng) is none
}
