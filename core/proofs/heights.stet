// Ties the heights that are worked out in floats to the exact ones.

import ../geometry { Segment }
import ../terms { height_times_run, rise_of, run_of }

// A segment's exact height, `n` steps of its run from its start, rounded down to a 2^20th.
pub spec fn fine_height(s: Segment, n: Int) -> Int {
  opaque

  require 0 <= n <= run_of(s)

  claim 0 <= (height_times_run(s, n) << 20) - result * run_of(s) < run_of(s)
  claim min(s.start.y, s.end.y) << 20 <= result <= max(s.start.y, s.end.y) << 20

  lowest = Int(min(s.start.y, s.end.y))
  climb = height_times_run(s, n) - lowest * run_of(s)
  prove 0 <= climb <= (max(s.start.y, s.end.y) - lowest) * run_of(s)
  (lowest << 20) + (climb << 20) / run_of(s)
}

pub proof fn compares_as_exact(s: Segment, n: Int, level: Int) {
  require 0 <= n <= run_of(s)

  claim (fine_height(s, n) < level) == (height_times_run(s, n) << 20 < level * run_of(s))
}

// Whether a float is within 2^-15 of that height.
pub spec fn is_about(y: F64, fine: Int) -> Bool {
  -(1 << 51) <= fine <= 1 << 51 and (y - F64(fine) / 1048576.0).abs() <= 1.0 / 32768.0
}

// This is the plainest formula for a height, which the others are compared with.
pub spec fn plain_height(y: i32, rise: Int, run: Int, n: Int) -> F64 {
  require -(1 << 32) < rise < 1 << 32, 0 <= n <= run < 1 << 32

  F64(y) + F64(n) / F64(run) * F64(rise)
}

pub proof fn near_plain_is_about(s: Segment, n: Int, y: F64) {
  require 0 <= n <= run_of(s)
  require (y - plain_height(s.start.y, rise_of(s), run_of(s), n)).abs() <= 2e-5

  claim is_about(y, fine_height(s, n))

  // The remainder that `fine_height` drops fits in 64 bits, so it can be compared as a float.
  plain_is_close(s.start.y, rise_of(s), run_of(s), n, fine_height(s, n))
  errors_add_up(y, plain_height(s.start.y, rise_of(s), run_of(s), n), fine_height(s, n))
}

pub proof fn order_is_close(y: F64, fine: Int, other_y: F64, other_fine: Int) {
  require is_about(y, fine), is_about(other_y, other_fine)

  claim if y <= other_y { fine <= other_fine + 128 } else { y > other_y }
}

proof fn errors_add_up(y: F64, plain: F64, fine: Int) {
  require -(1 << 51) <= fine <= 1 << 51
  require (plain - F64(fine) / 1048576.0).abs() <= 5e-6, (y - plain).abs() <= 2e-5

  claim is_about(y, fine)
}

proof fn plain_is_close(y: i32, rise: Int, run: Int, n: Int, fine: Int) {
  require -(1 << 32) < rise < 1 << 32, 0 <= n <= run, 1 <= run < 1 << 32
  require -(1 << 51) <= fine <= 1 << 51
  require 0 <= (y * run + n * rise) * 1048576 - fine * run < run

  claim (plain_height(y, rise, run, n) - F64(fine) / 1048576.0).abs() <= 5e-6

  prove 0.0 <= F64((y * run + n * rise) * 1048576 - fine * run) / F64(run) <= 1.001
}
