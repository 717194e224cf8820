// Points whose coordinates are fractions.

import ./geometry { Point, Segment, Share, step }

// The point (x / denominator, y / denominator). The denominator is positive and as small as it can
// be, so the same place always has the same three numbers, and can be compared or used as a key.
pub type ExactPoint { pub readonly x: i128, pub readonly y: i128, pub readonly denominator: i128 }

// This isn't a point. It fills a list until the real ones are written.
pub const blank = ExactPoint { x: 0, y: 0, denominator: 0 }

pub ExactPoint is Shown {
  fn text(self) -> Text {
    "({fraction_text(@x, @denominator)}, {fraction_text(@y, @denominator)})"
  }
}

fn fraction_text(numerator: i128, denominator: i128) -> Text {
  common = gcd(numerator.abs(), denominator)
  if common == denominator {
    "{numerator / common}"
  } else {
    "{numerator / common}/{denominator / common}"
  }
}

pub fn ExactPoint.of(point: Point) -> ExactPoint {
  ExactPoint { x: point.x, y: point.y, denominator: 1 }
}

// Returns x and y as floats, for drawing. They're rounded, so different points may come out equal.
pub fn ExactPoint.to_floats(self) -> (F64, F64) {
  (F64(@x) / F64(@denominator), F64(@y) / F64(@denominator))
}

// The point that's a share of the way along a segment.
pub fn point_along(segment: Segment, share: Share) -> ExactPoint {
  require 0 < share.along < share.whole

  // The whole is a cross product with the direction, so it has any factor that x and y share.
  direction = step(segment.start, segment.end)
  stride = direction.x.gcd(direction.y)
  whole = share.whole / stride
  common = gcd(share.along, whole)
  along = share.along / common
  denominator = whole / common
  ExactPoint {
    x: segment.start.x * denominator + direction.x / stride * along,
    y: segment.start.y * denominator + direction.y / stride * along,
    denominator,
  }
}

// The point that's `(step_x, step_y) * along / denominator` past `start`. That has to be in its
// lowest terms.
pub inline fn point_past(
  start: Point,
  step_x: Int,
  step_y: Int,
  along: Int,
  denominator: Int,
) -> ExactPoint {
  if denominator < 1 << 30 {
    (x, y) = (start.x * denominator + step_x * along, start.y * denominator + step_y * along)
    return ExactPoint { x, y, denominator }
  }

  ExactPoint {
    x: i128(start.x) * denominator + i128(step_x) * along,
    y: i128(start.y) * denominator + i128(step_y) * along,
    denominator,
  }
}

fn gcd(first: i128, second: i128) -> i128 {
  require first >= 0, second >= 0

  var a = first, b = second
  while b != 0 {
    if u64.of(a) is some(narrow_a) and u64.of(b) is some(narrow_b) { return narrow_a.gcd(narrow_b) }
    (a, b) = (b, a % b)
  }

  a
}

// Returns how far a point on a segment is from its start, measured along x, or along y if the
// segment is vertical. That's this number over the point's denominator.
inline fn distance_along(segment: Segment, point: ExactPoint) -> i128 {
  if segment.start.x != segment.end.x {
    (point.x - segment.start.x * point.denominator).abs()
  } else {
    (point.y - segment.start.y * point.denominator).abs()
  }
}

// Whether `a` is nearer than `b` to the start of a segment that both are on.
pub fn is_nearer(segment: Segment, a: ExactPoint, b: ExactPoint) -> Bool {
  a != b
    and is_less(
      distance_along(segment, a),
      a.denominator,
      distance_along(segment, b),
      b.denominator,
    )
}

// Whether a / b < c / d. Multiplying across could overflow, so this compares the whole parts, and
// then the reciprocals of what's left.
fn is_less(a: i128, b: i128, c: i128, d: i128) -> Bool {
  require a >= 0, b > 0, c >= 0, d > 0

  claim result == (a * d < c * b)
  decreases b + d

  proof compare_by_parts(a, b, c, d)
  if a / b != c / d { return a / b < c / d }
  if c % d == 0 { return false }

  // allow(deep-input): These are the steps of Euclid's algorithm, so there are fewer than 100.
  a % b == 0 or is_less(d, c % d, b, a % b)
}

proof fn compare_by_parts(a: Int, b: Int, c: Int, d: Int) {
  require a >= 0, b > 0, c >= 0, d > 0

  claim (a * d < c * b) == if a / b != c / d { a / b < c / d } else { a % b * d < c % d * b }
}
