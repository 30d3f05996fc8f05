// The objects that come with each sitter, and those of free mode.
import random
import ./answers { answer_entries }
import ./gap { explore }
import ./grid { Region, cell_at }
import ./objects/design { Design, Kind }
import ./objects/recipe { random_recipe }
import ./piece { ObjectId, Pose, turn_between }
import ./sitters { Sitter }
import ./tabletop { Entry, Layout, Tabletop, has_made_way }

// An object that's let go this near to its place in the answer clicks into it.
const click_distance = 8.0
const click_degrees = 15

// The first sitters are begun for the player, and the later ones have objects that aren't needed.
table head_start(sitter: Sitter) -> List<Kind> {
  :ada     => [:vase, :shoe, :pipe, :scissors]
  :senator => [:banana, :bottle]
  :pip     => [:key]
  else     => []
}

table spare_count(sitter: Sitter) -> Size {
  :ada or :senator   => 0
  :pip or :josephine => 1
  else               => 2
}

// Every object is in its place in the answer, or on the shelf if it's a spare.
pub fn answer_layout(sitter: Sitter) -> Layout {
  var entries = answer_entries(sitter), rng = random.new(Int(sitter))
  unused = Kind.all.filter(kind => not entries.any(entry => entry.design.kind == kind))
  for kind in rng.sample(unused, spare_count(sitter)) {
    entries.push(Entry { design: Design { kind, recipe: random_recipe(edit rng) } })
  }

  // The shelf's order mustn't give away the order round the head, or which are the spares.
  Layout { entries: entries.sorted_by(entry => Int(entry.design.kind)), eye: sitter.eye() }
}

pub fn opening_layout(sitter: Sitter) -> Layout {
  answer = answer_layout(sitter)
  entries = answer.entries.map(entry => {
    if head_start(sitter).has(entry.design.kind) {
      copy entry
    } else {
      Entry { design: entry.design }
    }
  })

  Layout { entries, eye: answer.eye }
}

// One new object of every kind, all on the shelf.
pub fn free_layout(seed: Int) -> Layout {
  var rng = random.new(seed), entries = List<Entry>()
  for kind in Kind.all {
    entries.push(Entry { design: Design { kind, recipe: random_recipe(edit rng) } })
  }

  Layout { entries, eye: cell_at(165, 135) else panic("the eye is off the table") }
}

// Keeps what's on the table, and has a new object of every other kind on the shelf.
pub fn restocked(layout: Layout, seed: Int) -> Layout {
  entries = free_layout(seed).entries.map(fresh => {
    kept =
      layout.entries.first_where(it => it.pose is not none and it.design.kind == fresh.design.kind)
    copy kept else fresh
  })

  Layout { entries, eye: layout.eye }
}

pub fn clicks_into(pose: Pose, home: Pose) -> Bool {
  (pose.center() - home.center()).length() <= click_distance
    and turn_between(pose.angle, home.angle).abs() <= click_degrees
}

// The object has a hinted place, and isn't in it.
spec fn is_astray(tabletop: Tabletop, answer: Layout, id: ObjectId) -> Bool {
  id < answer.entries.size
    and answer.entries[id].pose is some(home)
    and tabletop.pose_of(id) != home
}

// An object of the answer that isn't in its place, which is `preferred` if that's one.
pub fn next_hint(tabletop: Tabletop, answer: Layout, preferred: ObjectId?) -> ObjectId? {
  claim match result {
    some(id) => is_astray(tabletop, answer, id)
    none => every id: ObjectId { not is_astray(tabletop, answer, id) }
  }

  var astray = List<ObjectId>()
  for id, entry in answer.entries {
    if entry.pose is not none and tabletop.pose_of(id) != entry.pose { astray.push(id) }
  }

  astray.first_where(id => id == preferred) else try astray.first()
}

// The gap that the hinted objects alone enclose.
pub fn gap_of(answer: Layout) -> Region {
  :enclosed(gap) = explore(Tabletop.from_layout(answer).board.walls(), answer.eye)
    else panic("the answer doesn't close")

  Region.of(gap)
}

// The spares that cover any of `gap`, in the shelf's order, once every other object is in its
// place.
pub fn spoilers(tabletop: Tabletop, answer: Layout, gap: Region) -> List<ObjectId> {
  spec is_finished = every id: ObjectId { not is_astray(tabletop, answer, id) }
  claim every id: ObjectId {
    result.has(id)
      == (is_finished
        and id < answer.entries.size
        and answer.entries[id].pose is none
        and tabletop.board.pieces.get(id) is some(spare)
        and any cell in spare.cells { gap.has(cell) })
  }

  claim every i in 1..result.size { result[i - 1] < result[i] }

  var found = List<ObjectId>()
  if next_hint(tabletop, answer, none) is not none { return found }
  for id, entry in answer.entries {
    spare = tabletop.board.pieces.get(id) else continue
    if entry.pose is none and spare.cells.any(cell => gap.has(cell)) { found.push(id) }
  }

  found
}

// Put it there never undoes an earlier round. So no object is hinted twice, and there's at most one
// round for each. `finished` is the answer, as it lies on a table.
pub proof fn rounds_run_out(
  after: Tabletop,
  before: Tabletop,
  finished: Tabletop,
  hinted: ObjectId,
) {
  require before.objects == finished.objects
  require finished.board.pieces.get(hinted) is some(piece) and has_made_way(after, before, piece)
  claim if finished.layout() returns answer {
    every id: ObjectId {
      is_astray(after, answer, id) == (id != hinted and is_astray(before, answer, id))
    }
  }
}
