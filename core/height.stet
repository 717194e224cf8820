// A segment's exact height at a whole x coordinate.

import ./geometry { Segment }

// The number `whole + part / run`, where `part < run`.
pub data Height { whole: i32, part: u32, run: u32 }

pub inline fn height_at(segment: Segment, x: Int) -> Height {
  require segment.start.x <= x <= segment.end.x, segment.start.x < segment.end.x

  // Measuring from the lower end keeps the product unsigned, so that it fits in 64 bits.
  (lower, upper) = if segment.start.y <= segment.end.y {
    (segment.start, segment.end)
  } else {
    (segment.end, segment.start)
  }

  run = u64(Int(segment.end.x) - segment.start.x)
  climb = u64(Int(upper.y) - lower.y) * u64((x - lower.x).abs())
  Height { whole: i32(lower.y + Int(climb / run)), part: u32(climb % run), run: u32(run) }
}
