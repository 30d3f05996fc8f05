// Compares a table with the answer, to say which object to hint and which spares spoil the face.
import ./grid { Region }
import ./piece { ObjectId }
import ./tabletop { Layout, Tabletop, has_made_way }

// The object has a hinted place, and isn't in it.
spec fn is_astray(tabletop: Tabletop, answer: Layout, id: ObjectId) -> Bool {
  id < answer.entries.size
    and answer.entries[id].pose is some(home)
    and tabletop.pose_of(id) != home
}

// An object of the answer that isn't in its place, which is `preferred` if that's one.
pub fn next_hint(tabletop: Tabletop, answer: Layout, preferred: ObjectId?) -> ObjectId? {
  claim match result {
    some(id) => is_astray(tabletop, answer, id)
    none => every id: ObjectId { not is_astray(tabletop, answer, id) }
  }

  var astray = List<ObjectId>()
  for id, entry in answer.entries {
    if entry.pose is not none and tabletop.pose_of(id) != entry.pose { astray.push(id) }
  }

  astray.first_where(id => id == preferred) else try astray.first()
}

// The spares that cover any of `gap`, in the shelf's order, once every other object is in its
// place.
pub fn spoilers(tabletop: Tabletop, answer: Layout, gap: Region) -> List<ObjectId> {
  spec is_finished = every id: ObjectId { not is_astray(tabletop, answer, id) }
  claim every id: ObjectId {
    result.has(id)
      == (is_finished
        and id < answer.entries.size
        and answer.entries[id].pose is none
        and tabletop.board.pieces.get(id) is some(spare)
        and any cell in spare.cells { gap.has(cell) })
  }

  claim every i in 1..result.size { result[i - 1] < result[i] }

  var found = List<ObjectId>()
  if next_hint(tabletop, answer, none) is not none { return found }
  for id, entry in answer.entries {
    spare = tabletop.board.pieces.get(id) else continue
    if entry.pose is none and spare.cells.any(cell => gap.has(cell)) { found.push(id) }
  }

  found
}

// Put it there never undoes an earlier round. So no object is hinted twice, and there's at most one
// round for each. `finished` is the answer, as it lies on a table.
pub proof fn rounds_run_out(
  after: Tabletop,
  before: Tabletop,
  finished: Tabletop,
  hinted: ObjectId,
) {
  require before.objects == finished.objects
  require finished.board.pieces.get(hinted) is some(piece) and has_made_way(after, before, piece)
  claim if finished.layout() returns answer {
    every id: ObjectId {
      is_astray(after, answer, id) == (id != hinted and is_astray(before, answer, id))
    }
  }
}
