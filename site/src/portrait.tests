import ./puzzle { opening_layout, solved_layout }
import ./sitters { Sitter }

test "each sitter's portrait looks the way that the sitter does" {
  sitter = each(Sitter.all)
  portrait = Portrait.of(Tabletop.from_layout(solved_layout(sitter))) else panic("it leaks")
  expect portrait.faces_left == sitter.faces_left
  expect (portrait.from_eye(10.0, 0.0).x < portrait.eye.x) == sitter.faces_left
}

expect Portrait.of(Tabletop.from_layout(opening_layout(:ada))) is none
