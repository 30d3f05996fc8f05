import ./helpers { any_pose, crowded, guest_of, is_inside }
import ./likeness { stars_for }
import ./outline { winding_area }
import ./piece { Piece }
import ./vector { middle_of }
import ./verdict { Verdict, judge }

fn verdict_on(layout: Layout, sitter: Sitter) -> Verdict {
  judge(Tabletop.from_layout(layout).board, layout.eye, sitter.target())
}

test "every sitter can be caught for three stars" {
  sitter = each(Sitter.all)
  answer = answer_layout(sitter)
  expect Tabletop.from_layout(answer).layout() == answer
  expect verdict_on(answer, sitter) is :enclosed(_, some(score)) and stars_for(score) == 3
}

test "no puzzle starts finished" {
  sitter = each(Sitter.all)
  expect verdict_on(opening_layout(sitter), sitter) is :leaking(_)
  expect opening_layout(sitter).designs() == answer_layout(sitter).designs()
}

test "an object on the eye leaves nothing to score" {
  var layout = opening_layout(:ada)
  layout.entries = [Entry { design: layout.entries[0].design, pose: Pose { x: 175, y: 126 } }]
  expect verdict_on(layout, :ada) == :eye_covered
}

test "a hint is for an object that's out of place, and never for a spare" {
  (opening, answer) = (opening_layout(:pip), answer_layout(:pip))
  spare = answer.entries.find_where(entry => entry.pose is none) else panic("no spare")
  key = answer.entries.find_where(entry => entry.design.kind == :key) else panic("no key")
  boot = answer.entries.find_where(entry => entry.design.kind == :boot) else panic("no boot")
  tabletop = Tabletop.from_layout(opening)
  expect next_hint(tabletop, answer, boot) == boot
  expect next_hint(tabletop, answer, spare) == 0 and next_hint(tabletop, answer, key) == 0
  expect next_hint(Tabletop.from_layout(answer), answer, boot) is none
}

// The answer's objects, strewn anywhere that there's room.
fn jumbled(answer: Layout, seed: Int) -> Tabletop {
  var layout = copy answer, rng = random.new(seed)
  for edit entry in layout.entries {
    pose = any_pose(edit rng)
    entry.pose = Pose { x: 75 + pose.x / 2, y: 75 + pose.y / 2, angle: pose.angle }
  }

  Tabletop.from_layout(layout)
}

test "from any jumble, hints that are put there run out after at most one for each object" {
  set_time_limit(120s)
  sitter = each(Sitter.all)
  answer = if each(false, true) {
    guest_of(crowded(sitter, 3)).answer
  } else {
    answer_layout(sitter)
  }

  var sent_back = 0
  for seed in 0..5 {
    var tabletop = jumbled(answer, seed), hinted = List<ObjectId>()
    while next_hint(tabletop, answer, seed) is some(id) {
      expect not hinted.has(id)
      hinted.push(id)
      entry = answer.entries[id]
      gold_outline = Piece.at(id, entry.design, entry.pose else panic("a spare was hinted"))
      sent_back += tabletop.put_there(gold_outline else panic("it's off the table")).size
    }

    for id, entry in answer.entries {
      expect entry.pose is none or tabletop.pose_of(id) == entry.pose
    }
  }

  expect sent_back > 0
}

expect clicks_into(Pose { x: 50, y: 58, angle: 352 }, Pose { x: 50, y: 50, angle: 7 })
expect not clicks_into(Pose { x: 50, y: 58, angle: 351 }, Pose { x: 50, y: 50, angle: 7 })
expect not clicks_into(Pose { x: 51, y: 58 }, Pose { x: 50, y: 50 })

// This works the score out another way, from the profile's outline and not from its cells.
test "the score agrees with the areas of the gap and the profile" {
  sitter = each(Sitter.all)
  :enclosed(gap, some(score)) = verdict_on(answer_layout(sitter), sitter) else panic("no score")
  profile = sitter.profile()
  shared = F64(gap.count(cell => is_inside(middle_of(cell), profile)))
  either = F64(gap.size) + winding_area(profile).abs() / 2.0 - shared

  // The target also has the cells that its outline only grazes, which are about 2% of it.
  expect F64(score).is_near(100.0 * shared / either, 2.0)
}

test "a sitter has at most one object of each kind, and new objects leave all of those out alone" {
  answer = answer_layout(each(Sitter.all))
  kinds = answer.entries.map(entry => entry.design.kind)
  expect Set.of(kinds).size == kinds.size

  fresh = Tabletop.from_layout(restocked(answer, 7)).layout()
  expect fresh.entries.map(entry => entry.design.kind) == Kind.all and fresh.eye == answer.eye
  expect fresh.entries.filter(entry => entry.pose is not none)
    == answer.entries.filter(entry => entry.pose is not none)
}
