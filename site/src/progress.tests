import ./puzzle { answer_layout }

test "a layout that was saved for other objects is dropped" {
  var progress = Progress {}
  progress.keep_table(:ada, answer_layout(:pip), none)
  progress.keep_table(:pip, answer_layout(:pip), 90)
  expect progress.layout_for(:ada) == opening_layout(:ada)
  expect progress.layout_for(:pip) == answer_layout(:pip)
}
