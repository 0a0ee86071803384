test "a window that's past the limit doesn't take rows" {
  expect Delay(max_row_length).can_step_row() and not Delay(max_row_length + 1).can_step_row()
}
