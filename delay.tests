// A mean is closest to going wrong just before and after it steps up.
fn is_exact_around(mean: Int, length: Length) -> Bool {
  [-1, 0, 1].all(offset => {
    sum = (mean * length + offset).clamp(0, (unity - 1) * length)
    mean_cut(sum, length) == sum.ceil_div(length)
  })
}

test "a mean by floats is exact" (mean: Cut, shortfall: u32) {
  length = max_row_length - Int(shortfall) % max_row_length
  expect is_exact_around(mean, length) and is_exact_around(unity - 1 - mean, length)
}

test "a mean by floats is exact at the extremes" {
  length = each(1, 2, 3, 241, max_row_length - 1, max_row_length)
  expect is_exact_around(each(0, 1, unity / 2, unity - 2, unity - 1), length)
}

test "a window that's too long for floats doesn't take rows" {
  expect Delay(max_row_length).can_step_row() and not Delay(max_row_length + 1).can_step_row()
}
