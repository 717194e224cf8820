// A segment's exact height at a whole x coordinate.

import ./geometry { Segment, step }
import ./terms { height_times_run, run_of }

// The number `whole + part / run`, where `part < run`.
pub data Height { whole: i32, part: u32, run: u32 }

pub spec fn Height.times_run(self) -> Int { @whole * @run + @part }

// Whether this is the number `numerator / run`.
pub spec fn Height.equals(self, numerator: Int, run: Int) -> Bool {
  @part < @run and run > 0 and @times_run() * run == numerator * @run
}

// A whole number that's in the same order as the heights, since two differ by more than 2^-64.
pub spec fn level(numerator: Int, run: Int) -> Int {
  opaque

  if run > 0 { (numerator << 64).floor_div(run) } else { 0 }
}

pub spec fn Height.level(self) -> Int {
  opaque

  level(@times_run(), @run)
}

pub spec fn level_at(s: Segment, x: Int) -> Int {
  opaque

  level(height_times_run(s, x - s.start.x), run_of(s))
}

pub inline fn Height.of(y: i32) -> Height { Height { whole: y, part: 0, run: 1 } }

pub inline fn height_at(segment: Segment, x: Int) -> Height {
  require segment.start.x <= x <= segment.end.x, segment.start.x < segment.end.x

  claim result.part < result.run and result.run == run_of(segment)
  claim result.times_run() == height_times_run(segment, x - segment.start.x)
  claim result.level() == level_at(segment, x)

  // Measuring from the lower end keeps the product unsigned, so that it fits in 64 bits.
  (lower, upper) = if segment.start.y <= segment.end.y {
    (segment.start, segment.end)
  } else {
    (segment.end, segment.start)
  }

  run = u64(Int(segment.end.x) - segment.start.x)
  climb = u64(Int(upper.y) - lower.y) * u64((x - lower.x).abs())
  Height { whole: i32(lower.y + Int(climb / run)), part: u32(climb % run), run: u32(run) }
}

// Returns a number that's negative, zero or positive as `a` is below, level with or above `b`.
pub inline fn compare(a: Height, b: Height) -> Int {
  claim if a.part < a.run and b.part < b.run {
    (result < 0) == (a.level() < b.level()) and (result > 0) == (a.level() > b.level())
  } by {
    levels_keep_order(a.times_run(), a.run, b.times_run(), b.run)
    levels_keep_order(b.times_run(), b.run, a.times_run(), a.run)
  }

  if a.whole != b.whole { return Int(a.whole) - b.whole }
  (part_a, part_b) = (u64(a.part) * b.run, u64(b.part) * a.run)
  Int(part_a > part_b) - Int(part_a < part_b)
}

// Returns a number that's negative, zero or positive as a segment's line passes below, through or
// above the point (x, y). The segment has to point right, and not be vertical.
pub inline fn compare_line(segment: Segment, x: i32, y: Height) -> i128 {
  claim if segment.start.x < segment.end.x {
    result
      == height_times_run(segment, x - segment.start.x) * y.run - y.times_run() * run_of(segment)
  }

  direction = step(segment.start, segment.end)
  line_climb = i128(direction.y) * (Int(x) - segment.start.x)
  point_climb = i128(Int(y.whole) - segment.start.y) * y.run + y.part
  line_climb * y.run - point_climb * direction.x
}

pub proof fn levels_keep_order(a: Int, p: Int, b: Int, q: Int) {
  require 0 < p < 1 << 32, 0 < q < 1 << 32

  claim (level(a, p) < level(b, q)) == (a * q < b * p)

  spec (m, n) = (level(a, p), level(b, q))
  prove m * p <= a << 64 and a << 64 < (m + 1) * p and n * q <= b << 64 and b << 64 < (n + 1) * q
  prove if m < n { (m + 1) * p * q <= n * p * q } else { n * p * q <= m * p * q }
}
