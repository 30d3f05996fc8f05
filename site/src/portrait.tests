import ./grid { cell_count }
import ./helpers { is_inside, own_ring }
import ./nearness { Nearness }
import ./objects/design { Design }
import ./piece { Pose }
import ./puzzle { answer_layout, opening_layout }
import ./sitters { Sitter }
import ./tabletop { Entry }

test "each sitter's portrait looks the way that the sitter does" {
  sitter = each(Sitter.all)
  portrait = Portrait.of(Tabletop.from_layout(answer_layout(sitter))) else panic("it leaks")
  expect portrait.faces_left == sitter.faces_left
  expect (portrait.from_eye(10.0, 0.0).x < portrait.eye.x) == sitter.faces_left
}

expect Portrait.of(Tabletop.from_layout(opening_layout(:ada))) is none

// Smoothing rounds off the cells' corners, so those within two of the gap's rim may go either way.
fn expect_lit_just_where_scored(tabletop: Tabletop) {
  :enclosed(gap, _) = judge(tabletop.board, tabletop.eye, none) else panic("it isn't closed")
  outlines = Portrait.of(tabletop)?.gap_outlines else panic("there's no face")
  scored = Region.of(gap)
  from_rim = Nearness.to(gap.filter(cell => scored.is_rim(cell)), 3)
  for cell in 0..cell_count by 7 {
    if from_rim.of([cell]) < 3 { continue }
    is_lit = outlines.count(outline => is_inside(middle_of(cell), outline)) % 2 == 1
    expect is_lit == scored.has(cell)
  }
}

test "the face is lit just where the gap is scored" {
  expect_lit_just_where_scored(own_ring(each(Sitter.all), 1))
}

test "an object within the head isn't lit, and nor are the holes in it" {
  var layout = answer_layout(:undertaker)
  scissors = Design { kind: :scissors, recipe: "a".repeat(24) }
  layout.entries.push(Entry { design: scissors, pose: Pose { x: 145, y: 140 } })
  tabletop = Tabletop.from_layout(layout)
  expect Portrait.of(tabletop)?.gap_outlines.size == 2
  expect_lit_just_where_scored(tabletop)
}
