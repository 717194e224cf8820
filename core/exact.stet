// Points whose coordinates are fractions.

import ./divisors { are_coprime, euclid, gcd, have_no_common_factor }
import ./geometry { Point, Segment, Share, contact, step }
import ./terms { across, passes_through }

// The point (x / denominator, y / denominator). The denominator is positive and as small as it can
// be, so the same place always has the same three numbers, and can be compared or used as a key.
pub type ExactPoint { pub readonly x: i128, pub readonly y: i128, pub readonly denominator: i128 }

// This isn't a point. It fills a list until the real ones are written.
pub const blank = ExactPoint { x: 0, y: 0, denominator: 0 }

pub ExactPoint is Shown {
  fn text(self) -> Text {
    "({fraction_text(@x, @denominator)}, {fraction_text(@y, @denominator)})"
  }
}

fn fraction_text(numerator: i128, denominator: i128) -> Text {
  common = gcd(numerator.abs(), denominator)
  if common == denominator {
    "{numerator / common}"
  } else {
    "{numerator / common}/{denominator / common}"
  }
}

pub fn ExactPoint.of(point: Point) -> ExactPoint {
  ExactPoint { x: point.x, y: point.y, denominator: 1 }
}

// Returns the floats that are nearest to x and y, for drawing. Different points may come out equal.
pub fn ExactPoint.to_floats(self) -> (F64, F64) {
  (nearest_float(@x, @denominator), nearest_float(@y, @denominator))
}

// The denominator has at most 66 bits, and the fraction is a coordinate.
fn nearest_float(numerator: i128, denominator: i128) -> F64 {
  size = numerator.abs()

  // Numbers this small convert exactly, so only the division rounds.
  if max(size, denominator) <= 1 << 53 { return F64(Int(numerator)) / F64(Int(denominator)) }

  // The quotient gets 56 or 57 bits, of which a float keeps 53. Its last bit is set if anything is
  // left over, so that it isn't taken for a tie.
  shift = 56 + bit_width(denominator) - bit_width(size)
  scaled = size << shift
  quotient = scaled / denominator
  bits = Int(quotient) | Int(quotient * denominator != scaled)
  F64(bits * Int(numerator.sign())) / F64(i128(1) << shift)
}

fn bit_width(n: i128) -> Int {
  if Int.of(n) is some(narrow) { narrow.bit_width() } else { 63 + Int(n >> 63).bit_width() }
}

pub spec fn ExactPoint.is_on(self, segment: Segment) -> Bool {
  passes_through(segment, @x, @y, @denominator)
}

pub spec fn ExactPoint.is_reduced(self) -> Bool {
  @denominator > 0 and have_no_common_factor(@x, @y, @denominator)
}

// Whether this is the point that's `along / whole` of the way along a segment.
pub spec fn ExactPoint.is_along(self, s: Segment, along: Int, whole: Int) -> Bool {
  @denominator > 0
    and (@x - s.start.x * @denominator) * whole == (s.end.x - s.start.x) * along * @denominator
    and (@y - s.start.y * @denominator) * whole == (s.end.y - s.start.y) * along * @denominator
}

// Whether the segments' lines meet strictly between the ends of both, and this is where.
pub spec fn ExactPoint.is_crossing_of(self, a: Segment, b: Segment) -> Bool {
  whole = across(a.start, a.end, b)
  (along_a, along_b) = (across(a.start, b.start, b), across(a.start, b.start, a))
  min(whole, 0) < along_a < max(whole, 0)
    and min(whole, 0) < along_b < max(whole, 0)
    and @is_along(a, along_a, whole)
}

// A crossing's whole is a cross product with the direction, so it has any factor that x and y
// share.
pub spec fn is_share_of(s: Segment, share: Share) -> Bool {
  s.start != s.end
    and 0 < share.along < share.whole <= 1 << 65
    and share.whole % euclid(s.end.x - s.start.x, s.end.y - s.start.y).divisor == 0
}

// The point that's a share of the way along a segment.
pub fn point_along(segment: Segment, share: Share) -> ExactPoint {
  require 0 < share.along < share.whole
  proved require is_share_of(segment, share)

  claim result.is_along(segment, share.along, share.whole) and result.is_reduced()
  claim result.denominator <= share.whole
  claim never panics

  direction = step(segment.start, segment.end)
  stride = direction.x.gcd(direction.y)
  proof divisors.gcd_is_euclids(direction.x, direction.y)
  (step_x, step_y) = (direction.x / stride, direction.y / stride)

  whole = share.whole / stride
  common = gcd(share.along, whole)
  proof divisors.quotients_are_coprime(share.along, whole)
  (along, denominator) = (share.along / common, whole / common)

  prove share.whole == denominator * common * stride and share.along == along * common
  proof divisors.sum_is_reduced(
    segment.start.x, segment.start.y, step_x, step_y, along, denominator,
  )
  ExactPoint {
    x: segment.start.x * denominator + step_x * along,
    y: segment.start.y * denominator + step_y * along,
    denominator,
  }
}

// The point that's `(step_x, step_y) * along / denominator` past `start`.
pub inline fn point_past(
  start: Point,
  step_x: Int,
  step_y: Int,
  along: Int,
  denominator: Int,
) -> ExactPoint {
  // It's no further than the plane is wide.
  proved require denominator > 0
  proved require -(denominator << 32) <= step_x * along <= denominator << 32
  proved require -(denominator << 32) <= step_y * along <= denominator << 32

  claim result.denominator == denominator
  claim result.x == start.x * denominator + step_x * along
  claim result.y == start.y * denominator + step_y * along
  claim if are_coprime(step_x, step_y) and are_coprime(along, denominator) {
    result.is_reduced()
  } by {
    divisors.sum_is_reduced(start.x, start.y, step_x, step_y, along, denominator)
  }

  claim never panics

  if denominator < 1 << 30 {
    (x, y) = (start.x * denominator + step_x * along, start.y * denominator + step_y * along)
    return ExactPoint { x, y, denominator }
  }

  ExactPoint {
    x: i128(start.x) * denominator + i128(step_x) * along,
    y: i128(start.y) * denominator + i128(step_y) * along,
    denominator,
  }
}

pub proof fn a_crossing_is_on_both(a: Segment, b: Segment, point: ExactPoint) {
  require point.is_crossing_of(a, b)

  claim point.is_on(a) and point.is_on(b) and contact(a, b) is :cross(_)

  spec whole = across(a.start, a.end, b)
  spec (along_a, along_b) = (across(a.start, b.start, b), across(a.start, b.start, a))
  along_both(a, b, point)
  along_is_on(a, along_a, whole, point)
}

// This is Cramer's rule.
proof fn along_both(a: Segment, b: Segment, point: ExactPoint) {
  require point.is_along(a, across(a.start, b.start, b), across(a.start, a.end, b))

  claim point.is_along(b, across(a.start, b.start, a), across(a.start, a.end, b))
}

proof fn along_is_on(s: Segment, along: Int, whole: Int, point: ExactPoint) {
  require point.is_along(s, along, whole), 0 < along < whole or whole < along < 0

  claim point.is_on(s)

  spec d = point.denominator
  prove terms.turn(s, point.x, point.y, d) * whole == 0
  part_is_within(point.x - s.start.x * d, (s.end.x - s.start.x) * d, along, whole)
  part_is_within(point.y - s.start.y * d, (s.end.y - s.start.y) * d, along, whole)
}

proof fn part_is_within(part: Int, limit: Int, along: Int, whole: Int) {
  require part * whole == limit * along, 0 < along < whole or whole < along < 0

  claim 0 <= part <= limit or limit <= part <= 0
}

// How far a point on a segment is from its start, measured along x, or along y if the segment is
// vertical. That's this number over the point's denominator.
pub spec fn distance(s: Segment, point: ExactPoint) -> Int {
  offset = if s.start.x != s.end.x {
    point.x - s.start.x * point.denominator
  } else {
    point.y - s.start.y * point.denominator
  }

  max(offset, -offset)
}

// A segment's length, measured in the same way.
pub spec fn length(s: Segment) -> Int {
  offset = if s.start.x != s.end.x { s.end.x - s.start.x } else { s.end.y - s.start.y }
  max(offset, -offset)
}

// Whether `a` is nearer than `b` to the start of a segment that both are on.
pub spec fn comes_before(s: Segment, a: ExactPoint, b: ExactPoint) -> Bool {
  opaque

  distance(s, a) * b.denominator < distance(s, b) * a.denominator
}

// Whether this could be where another segment meets one that has some length.
pub spec fn ExactPoint.could_cut(self, s: Segment) -> Bool {
  opaque

  @is_on(s) and @denominator <= 1 << 65 and s.start != s.end
}

// Returns the coordinates of a segment's start, a point and its end that a distance is measured by.
pub inline fn on_one_axis(segment: Segment, point: ExactPoint) -> (Int, i128, Int) {
  Segment { start, end } = segment
  is_vertical = start.x == end.x
  (
    Int(if is_vertical { start.y } else { start.x }),
    if is_vertical { point.y } else { point.x },
    Int(if is_vertical { end.y } else { end.x }),
  )
}

// Returns what share of the way along a segment a point on it is.
pub inline fn share_along(segment: Segment, point: ExactPoint) -> Share {
  claim if point.could_cut(segment) {
    point.denominator > 0
      and result.along == distance(segment, point)
      and result.whole == length(segment) * point.denominator
      and 0 <= result.along <= result.whole
      and 0 < result.whole < 1 << 97
  }

  (from, at, to) = on_one_axis(segment, point)

  // The claim shows that these never wrap, and guards on them would be slow.
  offset = at -% i128(from) *% point.denominator
  proof if point.could_cut(segment) {
    prove 0 < point.denominator <= 1 << 65
      and min(from, to) * point.denominator <= at <= max(from, to) * point.denominator
    prove -(1 << 96) <= from * point.denominator <= 1 << 96
      and -(1 << 96) <= to * point.denominator <= 1 << 96
    prove offset == at - from * point.denominator
  }

  Share {
    along: if offset < 0 { 0 -% offset } else { offset },
    whole: i128((to - from).abs()) *% point.denominator,
  }
}

pub fn is_nearer(segment: Segment, a: ExactPoint, b: ExactPoint) -> Bool {
  claim if a.could_cut(segment) and b.could_cut(segment) { result == comes_before(segment, a, b) }

  a != b
    and is_less(
      share_along(segment, a).along,
      a.denominator,
      share_along(segment, b).along,
      b.denominator,
    )
}

// Whether a / b < c / d. Multiplying across could overflow, so this compares the whole parts, and
// then the reciprocals of what's left.
fn is_less(a: i128, b: i128, c: i128, d: i128) -> Bool {
  require a >= 0, b > 0, c >= 0, d > 0

  claim result == (a * d < c * b)
  claim never panics
  claim terminates

  var p = a, q = b, r = c, s = d
  loop {
    invariant p >= 0 and q > 0 and r >= 0 and s > 0 and (p * s < r * q) == (a * d < c * b)
    decreases q + s

    proof compare_by_parts(p, q, r, s)
    if p / q != r / s { return p / q < r / s }
    if r % s == 0 { return false }
    if p % q == 0 { return true }
    (p, q, r, s) = (s, r % s, q, p % q)
  }
}

proof fn compare_by_parts(a: Int, b: Int, c: Int, d: Int) {
  require a >= 0, b > 0, c >= 0, d > 0

  claim (a * d < c * b) == if a / b != c / d { a / b < c / d } else { a % b * d < c % d * b }
}
