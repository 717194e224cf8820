test "fractions compare as they do when multiplied across" (a: u32, b: u32, c: u32, d: u32) {
  expect is_less(a, i128(b) + 1, c, i128(d) + 1) == (a * (i128(d) + 1) < c * (i128(b) + 1))
}

test "fractions compare when multiplying across would overflow" {
  huge = i128(1) << 65
  expect is_less(huge - 2, huge - 1, huge - 1, huge)
  expect not is_less(huge - 1, huge, huge - 2, huge - 1)
}

test "a fraction just beside a tie rounds to its own side, and a tie rounds to the even float" {
  // Floats just above 1 are 2^-52 apart.
  (one, half_gap, sign) = (i128(1) << 65, i128(1) << 12, each(1, -1))
  (ulp, unit) = (F64(sign) * F64.epsilon(), F64(sign))
  expect nearest_float(sign * (one + half_gap), one) == unit
  expect nearest_float(sign * (one + half_gap + 1), one) == unit + ulp
  expect nearest_float(sign * (one + 3 * half_gap - 1), one) == unit + ulp
  expect nearest_float(sign * (one + 3 * half_gap), one) == unit + 2.0 * ulp
}

test "the smallest and the largest coordinates convert, over the largest denominator" {
  denominator = i128(1) << 65
  expect nearest_float(0, denominator) == 0.0
  expect nearest_float(1, denominator) == 1.0 / F64(denominator)
  expect nearest_float(-(denominator << 31), denominator) == -F64(1 << 31)
}
