// Looks for objects that ring a profile. While it's searching they may overlap, or fail to touch,
// at a cost. That's raised until they make a real board, which is then polished.
import random { Rng }
import /site/src/board { Board }
import /site/src/grid { Coordinate, Region }
import /site/src/nearness { Nearness }
import /site/src/objects/design { Design, Kind }
import /site/src/objects/recipe { random_recipe }
import /site/src/piece { Piece, Pose }
import /site/src/vector { Vector, heading }
import ./anneal { anneal, is_accepted, varied }
import ./gauge { Gauge }

// An object has to take up this much slack to be worth having.
const price_of_object = 170.0
const loose_overlap_cost = 4.0

// What one object has to fit in with.
data Setting {
  walls: Region,
  depths: List<u8>,
  neighbors: List<Nearness> = [],
  firmness: F64 = 1.0,
}

fn Setting.among(gauge: Gauge, others: [Piece]) -> Setting {
  var setting = Setting { walls: Region(), depths: gauge.open_depths() }
  for other in others {
    setting.walls.add_all(other.cells)
    gauge.shorten(edit setting.depths, other.cells)
  }

  setting
}

fn Setting.cost(self, gauge: Gauge, piece: Piece) -> F64 {
  var depths = copy @depths
  gauge.shorten(edit depths, piece.cells)
  overlap = F64(piece.cells.count(cell => @walls.has(cell))) * loose_overlap_cost
  cracks = F64(@neighbors.sum(near => max(Int(near.of(piece.cells)) - 1, 0))) * 6.0
  gauge.slack(depths) + gauge.intrusion(piece.cells) + (overlap + cracks) * @firmness
}

fn total_cost(gauge: Gauge, pieces: [Piece]) -> F64 {
  var cost = gauge.slack(Setting.among(gauge, pieces).depths), covered = Region()
  for piece in pieces {
    overlap = F64(piece.cells.count(cell => covered.has(cell)))
    cost += price_of_object + gauge.intrusion(piece.cells) + overlap * loose_overlap_cost
    covered.add_all(piece.cells)
  }

  cost
}

// Again and again, clears a stretch of the profile and fills it afresh.
pub fn rough_out(gauge: Gauge, kinds: [Kind], rounds: Int, edit rng: Rng) -> List<Piece> {
  var pieces = List<Piece>(), cost = F64.infinity()
  importance = gauge.rays.map(ray => ray.weight)
  for round in 0..rounds {
    spot = gauge.rays[rng.weighted(importance) else 0].start
    var trial = pieces.sorted_by(piece => -(piece.pose.center() - spot).length())
    trial.truncate(max(trial.size - rng.between(1, 3), 0))
    while newcomer(gauge, trial, kinds, edit rng) is some(piece) { trial.push(piece) }
    for i in 0..trial.size {
      if (trial[i].pose.center() - spot).length() < 110.0 {
        setting = Setting.among(gauge, trial.filter(other => other.id != trial[i].id))
        trial[i] = anneal(trial[i], 160, 6.0, edit rng, piece => setting.cost(gauge, piece)).0
      }
    }

    trial_cost = total_cost(gauge, trial)
    if is_accepted(trial_cost - cost, 130.0 * (1.0 - F64(round) / F64(rounds)), edit rng) {
      (pieces, cost) = (trial, trial_cost)
    }
  }

  pieces
}

// The best of a few tries at adding an object, or none if that isn't worth its price.
fn newcomer(gauge: Gauge, pieces: [Piece], kinds: [Kind], edit rng: Rng) -> Piece? {
  setting = Setting.among(gauge, pieces)
  unused = kinds.filter(kind => not pieces.any(piece => piece.design.kind == kind))
  needs =
    List.filled_by(gauge.rays.size, i => gauge.rays[i].weight * F64(setting.depths[i]).powi(2))
  var tries = List<(Piece, F64)>()
  for _ in 0..6 {
    kind = try rng.choice(unused)
    var guesses = List<Piece>()
    for _ in 0..40 {
      if guess(gauge, kind, needs, edit rng) is some(piece) { guesses.push(piece) }
    }

    start = guesses.min_by(piece => setting.cost(gauge, piece)) else continue
    tries.push(anneal(start, 160, 70.0, edit rng, piece => setting.cost(gauge, piece)))
  }

  (promising, _) = try tries.min_by(it => it.1)
  (best, cost) = anneal(promising, 600, 30.0, edit rng, piece => setting.cost(gauge, piece))
  if cost + price_of_object < gauge.slack(setting.depths) { copy best } else { none }
}

fn guess(gauge: Gauge, kind: Kind, needs: [F64], edit rng: Rng) -> Piece? {
  ray = gauge.rays[try rng.weighted(needs)]
  center = ray.start + ray.direction * (6.0 + 26.0 * rng.float())
  pose = Pose {
    x: try Coordinate.of(try center.x.round().to_int()),
    y: try Coordinate.of(try center.y.round().to_int()),
    angle: rng.below(360),
  }

  Piece.at(Int(kind), Design { kind, recipe: random_recipe(edit rng) }, pose)
}

// The position of the ray that's in the middle of those that the piece is nearest to.
fn place_in_ring(gauge: Gauge, piece: Piece) -> F64 {
  var depths = gauge.open_depths(), sum = Vector {}
  gauge.shorten(edit depths, piece.cells)
  for i, ray in gauge.rays {
    sum += heading(360.0 * F64(i) / F64(gauge.rays.size)) * F64(ray.length - depths[i]).powi(2)
  }

  sum.degrees()
}

// Makes each object touch the next without overlapping it. It's none if they won't.
pub fn close_ring(gauge: Gauge, pieces: [Piece], edit rng: Rng) -> Board? {
  var ring = pieces.sorted_by(piece => place_in_ring(gauge, piece))
  for pass in 0..60 {
    for i in 0..ring.size {
      var setting = Setting.among(gauge, ring.filter(other => other.id != ring[i].id))
      setting.firmness = 1.07.powi(pass)
      setting.neighbors =
        [i + 1, i + ring.size - 1].map(j => Nearness.to(ring[j % ring.size].cells, 30))
      ring[i] = anneal(ring[i], 300, 10.0, edit rng, piece => setting.cost(gauge, piece)).0
    }
  }

  var board = Board()
  for piece in ring {
    if not board.place(piece) { return none }
  }

  _ = try gauge.error(board)
  board
}

// Goes by the real gap, which stays enclosed throughout.
pub fn polish(gauge: Gauge, edit board: Board, steps: Int, edit rng: Rng) {
  var error = gauge.error(board) else return
  for step in 0..steps {
    before = copy board.pieces.values()[rng.below(board.pieces.size)]
    candidate = varied(before, 0.6, edit rng) else continue
    if not board.place(candidate) { continue }
    heat = 14.0 * (1.0 - F64(step) / F64(steps))
    if gauge.error(board) is some(new_error) and is_accepted(new_error - error, heat, edit rng) {
      error = new_error
    } else {
      _ = board.place(before)
    }
  }
}
