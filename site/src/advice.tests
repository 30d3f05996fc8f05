import random
import ./helpers { any_pose, crowded, guest_of }
import ./piece { Piece, Pose }
import ./puzzle { answer_layout, opening_layout }
import ./sitters { Sitter }

test "a hint is for an object that's out of place, and never for a spare" {
  (opening, answer) = (opening_layout(:pip), answer_layout(:pip))
  spare = answer.entries.find_where(entry => entry.pose is none) else panic("no spare")
  key = answer.entries.find_where(entry => entry.design.kind == :key) else panic("no key")
  boot = answer.entries.find_where(entry => entry.design.kind == :boot) else panic("no boot")
  tabletop = Tabletop.from_layout(opening)
  expect next_hint(tabletop, answer, boot) == boot
  expect next_hint(tabletop, answer, spare) == 0 and next_hint(tabletop, answer, key) == 0
  expect next_hint(Tabletop.from_layout(answer), answer, boot) is none
}

// The answer's objects, strewn anywhere that there's room.
fn jumbled(answer: Layout, seed: Int) -> Tabletop {
  var layout = copy answer, rng = random.new(seed)
  for edit entry in layout.entries {
    pose = any_pose(edit rng)
    entry.pose = Pose { x: 75 + pose.x / 2, y: 75 + pose.y / 2, angle: pose.angle }
  }

  Tabletop.from_layout(layout)
}

test "from any jumble, hints that are put there run out after at most one for each object" {
  set_time_limit(120s)
  sitter = each(Sitter.all)
  answer = if each(false, true) {
    guest_of(crowded(sitter, 3)).answer
  } else {
    answer_layout(sitter)
  }

  var sent_back = 0
  for seed in 0..5 {
    var tabletop = jumbled(answer, seed), hinted = List<ObjectId>()
    while next_hint(tabletop, answer, seed) is some(id) {
      expect not hinted.has(id)
      hinted.push(id)
      entry = answer.entries[id]
      gold_outline = Piece.at(id, entry.design, entry.pose else panic("a spare was hinted"))
      sent_back += tabletop.put_there(gold_outline else panic("it's off the table")).size
    }

    for id, entry in answer.entries {
      expect entry.pose is none or tabletop.pose_of(id) == entry.pose
    }
  }

  expect sent_back > 0
}
