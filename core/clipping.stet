// What the sweep keeps about the part of a segment that's in a strip.

part proofs/clipping

import ./geometry { Segment }
import ./proofs/heights { fine_height, is_about }
import ./proofs/rounding { unit }
import ./strip { Strip }
import ./terms { rise_of, run_of }

pub data Clipped {
  enter: F32,      // The share of the segment that's left of the strip.
  leave: F32,      // The share that's left of the strip's right boundary.
  low: i32,        // Its least height in the strip, rounded down.
  high: i32,       // Its greatest, rounded up.
  tolerance: F32,  // Its part of the most that rounding can change an estimate by.
}

pub spec fn Clipped.describes(self, s: Segment, strip: Strip) -> Bool {
  strip.has_part_of(s)
    and is_share(@enter, strip.entry(s), run_of(s))
    and is_share(@leave, strip.exit(s), run_of(s))
    and @holds(fine_height(s, strip.entry(s)))
    and @holds(fine_height(s, strip.exit(s)))
    and min(s.start.y, s.end.y) - 1 <= @low <= @high <= max(s.start.y, s.end.y) + 1
    and is_tolerance(@tolerance, size_of(s))
}

pub spec fn is_share(share: F32, n: Int, run: Int) -> Bool {
  0 <= n <= run < 1 << 32 and (F64(share) - F64(n) / F64(run)).abs() <= 1.1 * unit
}

// A height may be a quarter outside `low..=high`. Two pieces that meet still get boxes that
// overlap, since there can't be two whole numbers within a quarter of where they do.
pub spec fn Clipped.holds(self, fine: Int) -> Bool {
  (4 * @low - 1) << 18 <= fine < (4 * @high + 1) << 18
}

pub inline fn clip(segment: Segment, strip: Strip) -> Clipped {
  claim if strip.has_part_of(segment) { result.describes(segment, strip) }

  (x0, y0) = (F64(segment.start.x), F64(segment.start.y))
  (x1, y1) = (F64(segment.end.x), F64(segment.end.y))
  (left, right) = (F64(strip.left), F64(strip.right))
  (width, rise) = (x1 - x0, y1 - y0)
  per_width = 1.0 / greater(width, 1.0)
  enter = greater(left - x0, 0.0) * per_width
  leave = if x1 > right { (right - x0) * per_width } else { 1.0 }
  (first, last) = (enter.mul_add(rise, y0), leave.mul_add(rise, y0))
  proof if strip.has_part_of(segment) {
    prove greater(width, 1.0) == F64(run_of(segment))
    height_is_close(segment, strip.entry(segment), enter, rise)
    height_is_close(segment, strip.exit(segment), leave, rise)
    rounds_outward(
      first,
      last,
      fine_height(segment, strip.entry(segment)),
      fine_height(segment, strip.exit(segment)),
    )
    tolerance_is_enough(segment, width, rise)
  }

  Clipped {
    enter: F32(enter),
    leave: F32(leave),
    low: coordinate(lesser(first, last).floor()),
    high: coordinate(greater(first, last).ceil()),
    tolerance: tolerance_for(greater(width, rise.abs()) + 1.0),
  }
}

// Rounding outward may go one past the coordinates' range.
inline fn coordinate(y: F64) -> i32 { i32(y.to_int_clamped(-(1 << 31), (1 << 31) - 1)) }

// A segment's size is 1 more than the longer side of its box. If two pieces' boxes overlap, their
// coordinates differ by at most the sum of their sizes.
pub spec fn size_of(s: Segment) -> Int {
  max(s.end.x - s.start.x, max(rise_of(s), -rise_of(s))) + 1
}

// This is what core/proofs/estimate.stet shows to be enough.
pub spec fn is_tolerance(tolerance: F32, size: Int) -> Bool {
  tolerance == F32.infinity()
    or (0 < size < 1 << 30 and F64(size) * F64(size) * (63.9 * unit) <= F64(tolerance) <= 1e20)
}

inline fn tolerance_for(size: F64) -> F32 {
  // Past this size a difference may not fit in an i32, so every estimate has to be doubted.
  F32(if size < F64(1 << 30) { size * size * (1.0 / F64(1 << 18)) } else { F64.infinity() })
}

// These are one instruction each, unlike `min` and `max`, which have to look for NaNs.
pub inline fn lesser<T: Ordered + Plain>(a: T, b: T) -> T {
  if a < b { a } else { b }
}

pub inline fn greater<T: Ordered + Plain>(a: T, b: T) -> T {
  if a > b { a } else { b }
}
