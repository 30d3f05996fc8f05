import ./puzzle { answer_layout }

test "the words about making room name every object that was sent back" {
  ada = Tabletop.from_layout(answer_layout(:ada))
  expect describe_sent_back([], ada) is none
  expect describe_sent_back([0, 3], ada)
    == "To make room, the vase and the scissors went back on the shelf."
  expect describe_sent_back([0, 1, 5], ada)
    == "To make room, the vase, the goblet and the pipe went back on the shelf."
}
