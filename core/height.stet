// A segment's exact height at a whole x coordinate.

import ./geometry { Segment, step }

// The number `whole + part / run`, where `part < run`.
pub data Height { whole: i32, part: u32, run: u32 }

pub inline fn Height.of(y: i32) -> Height { Height { whole: y, part: 0, run: 1 } }

pub inline fn height_at(segment: Segment, x: Int) -> Height {
  require segment.start.x <= x <= segment.end.x, segment.start.x < segment.end.x

  // Measuring from the lower end keeps the product unsigned, so that it fits in 64 bits.
  (lower, upper) = if segment.start.y <= segment.end.y {
    (segment.start, segment.end)
  } else {
    (segment.end, segment.start)
  }

  run = u64(Int(segment.end.x) - segment.start.x)
  climb = u64(Int(upper.y) - lower.y) * u64((x - lower.x).abs())
  Height { whole: i32(lower.y + Int(climb / run)), part: u32(climb % run), run: u32(run) }
}

// Returns a number that's negative, zero or positive as `a` is below, level with or above `b`.
pub inline fn compare(a: Height, b: Height) -> Int {
  if a.whole != b.whole { return Int(a.whole) - b.whole }
  (part_a, part_b) = (u64(a.part) * b.run, u64(b.part) * a.run)
  Int(part_a > part_b) - Int(part_a < part_b)
}

// Returns a number that's negative, zero or positive as a segment's line passes below, through or
// above the point (x, y). The segment has to point right, and not be vertical.
pub inline fn compare_line(segment: Segment, x: i32, y: Height) -> i128 {
  direction = step(segment.start, segment.end)
  line_climb = i128(direction.y) * (Int(x) - segment.start.x)
  point_climb = i128(Int(y.whole) - segment.start.y) * y.run + y.part
  line_climb * y.run - point_climb * direction.x
}
