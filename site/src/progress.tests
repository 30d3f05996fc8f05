import ./puzzle { solved_layout }

test "a layout that was saved for other objects is dropped" {
  var progress = Progress {}
  progress.record(:ada, solved_layout(:pip), none)
  progress.record(:pip, solved_layout(:pip), 90)
  expect progress.layout_for(:ada) == opening_layout(:ada)
  expect progress.layout_for(:pip) == solved_layout(:pip)
}
