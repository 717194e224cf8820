test "fractions compare as they do when multiplied across" (a: u32, b: u32, c: u32, d: u32) {
  expect is_less(a, i128(b) + 1, c, i128(d) + 1) == (a * (i128(d) + 1) < c * (i128(b) + 1))
}

test "fractions compare when multiplying across would overflow" {
  huge = i128(1) << 65
  expect is_less(huge - 2, huge - 1, huge - 1, huge)
  expect not is_less(huge - 1, huge, huge - 2, huge - 1)
}
