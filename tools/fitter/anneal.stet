// Improves one object by small random changes to its recipe and its pose.
import random { Rng }
import /site/src/objects/design { Design }
import /site/src/objects/recipe { recipe_size }
import /site/src/piece { Piece }

// `heat` is how much worse a change may make things, and still have a fair chance of being kept.
pub fn is_accepted(rise: F64, heat: F64, edit rng: Rng) -> Bool {
  rise <= -heat * (1.0 - rng.float()).ln()
}

// Returns the best piece that it met, with its cost.
pub fn anneal(
  start: Piece,
  steps: Int,
  heat: F64,
  edit rng: Rng,
  cost_of: fn(Piece) -> F64,
) -> (Piece, F64) {
  var current = copy start, cost = cost_of(start)
  var best = (copy current, cost)
  for step in 0..steps {
    warmth = heat * 0.03.pow(F64(step) / F64(steps))
    candidate = varied(current, 0.7 + warmth / 16.0, edit rng) else continue
    candidate_cost = cost_of(candidate)
    if is_accepted(candidate_cost - cost, warmth, edit rng) {
      if candidate_cost < best.1 { best = (copy candidate, candidate_cost) }
      (current, cost) = (candidate, candidate_cost)
    }
  }

  best
}

pub fn varied(piece: Piece, reach: F64, edit rng: Rng) -> Piece? {
  turn = if rng.chance(0.4) { jitter(reach * 2.0, edit rng) } else { 0 }
  pose = try piece.pose.moved(jitter(reach, edit rng), jitter(reach, edit rng), turn)
  var design = copy piece.design
  while rng.chance(0.62) { design = reshaped(design, edit rng) }
  Piece.at(piece.id, design, pose)
}

// This leaves the first two letters, which are the glaze and the way round.
fn reshaped(design: Design, edit rng: Rng) -> Design {
  var letters = design.recipe.bytes.list()
  position = 2 + rng.below(recipe_size - 2)
  letters[position] = u8((Int(letters[position]) + jitter(4.0, edit rng)).clamp(97, 122))
  Design { kind: design.kind, recipe: letters.utf8_lossy() }
}

fn jitter(reach: F64, edit rng: Rng) -> Int {
  (rng.normal() * reach).round().to_int_clamped(-99, 99)
}
