// Says what the verdict is, and what a move did.
import ./grid { Cell }
import ./leak { Leak }
import ./piece { ObjectId }
import ./tabletop { Tabletop }
import ./verdict { Verdict }

pub fn describe(verdict: Verdict, tabletop: Tabletop) -> Text {
  match verdict {
    :eye_covered => "The eye is under the {name_at(tabletop, tabletop.eye) else "objects"}."
    :leaking(leak) => "The gap leaks {place_of(leak, tabletop) else "to the outside"}."
    :enclosed(_, _) => "The gap is closed."
  }
}

fn place_of(leak: Leak, tabletop: Tabletop) -> Text? {
  pinch = try leak.pinch
  names = [try name_at(tabletop, pinch.one_side), try name_at(tabletop, pinch.other_side)].sorted()
  if names[0] == names[1] { none } else { "between the {names[0]} and the {names[1]}" }
}

fn name_at(tabletop: Tabletop, cell: Cell) -> Text? {
  tabletop.name_of(try tabletop.board.owner_of(cell))
}

// This is none if no object had to make room.
pub fn describe_sent_back(sent_back: [ObjectId], tabletop: Tabletop) -> Text? {
  "To make room, {try list_of(sent_back, tabletop)} went back on the shelf."
}

// This is none if no spare spoils the face.
pub fn describe_spoilers(spares: [ObjectId], tabletop: Tabletop) -> Text? {
  "Try it without {try list_of(spares, tabletop)}."
}

fn list_of(ids: [ObjectId], tabletop: Tabletop) -> Text? {
  var names = ids.map(id => "the {tabletop.name_of(id)}")
  last = try names.pop()
  if names.is_empty() { last } else { "{names.join(", ")} and {last}" }
}
