fn mean_cut(sum: Int, length: MeanLength) -> Cut {
  (divisor, dividend) = (Divisor(length), sum + length - 1)
  divisor.correct(u32(divisor.estimate(dividend)), u32.wrap(dividend), proof_only(dividend))
}

// A mean is closest to going wrong just before and after it steps up.
fn is_exact_around(mean: Int, length: MeanLength) -> Bool {
  [-1, 0, 1].all(offset => {
    sum = (mean * length + offset).clamp(0, (unity - 1) * length)
    mean_cut(sum, length) == sum.ceil_div(length)
  })
}

test "a mean by a reciprocal is exact" (mean: Cut, shortfall: u32) {
  longest = each(1_000_000, max_row_length)
  length = longest - Int(shortfall) % longest
  expect is_exact_around(mean, length) and is_exact_around(unity - 1 - mean, length)
}

test "a mean by a reciprocal is exact at the extremes" {
  length = each(
    1,
    2,
    3,
    241,
    255,
    256,
    257,
    999_999,
    1_000_000,
    1 << 30,
    max_row_length - 1,
    max_row_length,
  )
  expect is_exact_around(each(0, 1, unity / 2, unity - 2, unity - 1), length)
}

test "a window that's past the limit doesn't take rows" {
  expect Divisor(max_row_length).can_divide_row()
  expect not Divisor(max_row_length + 1).can_divide_row()
}
