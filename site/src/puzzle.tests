import ./helpers { is_inside }
import ./likeness { stars_for }
import ./outline { winding_area }
import ./piece { Pose }
import ./tabletop { Tabletop }
import ./vector { middle_of }
import ./verdict { Verdict, judge }

fn verdict_on(layout: Layout, sitter: Sitter) -> Verdict {
  judge(Tabletop.from_layout(layout).board, layout.eye, sitter.target())
}

test "every sitter can be caught for three stars" {
  sitter = each(Sitter.all)
  answer = answer_layout(sitter)
  expect Tabletop.from_layout(answer).layout() == answer
  expect verdict_on(answer, sitter) is :enclosed(_, some(score)) and stars_for(score) == 3
}

test "no puzzle starts finished" {
  sitter = each(Sitter.all)
  expect verdict_on(opening_layout(sitter), sitter) is :leaking(_)
  expect opening_layout(sitter).designs() == answer_layout(sitter).designs()
}

test "an object on the eye leaves nothing to score" {
  var layout = opening_layout(:ada)
  layout.entries = [Entry { design: layout.entries[0].design, pose: Pose { x: 175, y: 126 } }]
  expect verdict_on(layout, :ada) == :eye_covered
}

// This works the score out another way, from the profile's outline and not from its cells.
test "the score agrees with the areas of the gap and the profile" {
  sitter = each(Sitter.all)
  :enclosed(gap, some(score)) = verdict_on(answer_layout(sitter), sitter) else panic("no score")
  profile = sitter.profile()
  shared = F64(gap.count(cell => is_inside(middle_of(cell), profile)))
  either = F64(gap.size) + winding_area(profile).abs() / 2.0 - shared

  // The target also has the cells that its outline only grazes, which are about 2% of it.
  expect F64(score).is_near(100.0 * shared / either, 2.0)
}

test "a sitter has at most one object of each kind, and new objects leave all of those out alone" {
  answer = answer_layout(each(Sitter.all))
  kinds = answer.entries.map(entry => entry.design.kind)
  expect Set.of(kinds).size == kinds.size

  fresh = Tabletop.from_layout(restocked(answer, 7)).layout()
  expect fresh.entries.map(entry => entry.design.kind) == Kind.all and fresh.eye == answer.eye
  expect fresh.entries.filter(entry => entry.pose is not none)
    == answer.entries.filter(entry => entry.pose is not none)
}
