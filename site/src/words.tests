import ./puzzle { solved_layout }

test "the notice names every object that made room" {
  ada = Tabletop.from_layout(solved_layout(:ada))
  expect describe_shelving([], ada) is none
  expect describe_shelving([0, 3], ada)
    == "To make room, the vase and the scissors went back on the shelf."
  expect describe_shelving([0, 1, 5], ada)
    == "To make room, the vase, the goblet and the pipe went back on the shelf."
}
