// Points, segments, and exactly how two segments meet.
//
// A difference of coordinates has 32 bits and a sign, a cross product has 65, and a crossing's
// numerator has 97. So all of them fit in an i128, and nothing is ever rounded.

pub data Point { x: i32, y: i32 }

// Points are ordered from left to right, and then from bottom to top.
pub Point is Ordered

pub Point is Shown {
  fn text(self) -> Text { "({@x}, {@y})" }
}

// A segment includes both of its ends. They may be the same point.
pub data Segment { start: Point, end: Point }

pub fn Segment.new(x0: i32, y0: i32, x1: i32, y1: i32) -> Segment {
  Segment { start: Point { x: x0, y: y0 }, end: Point { x: x1, y: y1 } }
}

// A factor is zero if the point is that end. Which end it is would be hard to predict.
pub inline fn has_end(segment: Segment, point: Point) -> Bool {
  claim result == (point == segment.start or point == segment.end)

  Int(mismatch(point, segment.start)) * mismatch(point, segment.end) == 0
}

inline fn mismatch(a: Point, b: Point) -> i32 {
  claim (result == 0) == (a.x == b.x and a.y == b.y) by bits

  (a.x ^ b.x) | (a.y ^ b.y)
}

// Whether a segment points left, or down if it's vertical.
pub inline fn points_left(segment: Segment) -> Bool { rank(segment.end) < rank(segment.start) }

// These are in the same order as the points, and can be compared without a branch.
pub inline fn rank(point: Point) -> Int { Int(point.x) * (1 << 32) + (Int(point.y) + (1 << 31)) }

// The same segment, pointing right, or up if it's vertical.
pub inline fn rightward(segment: Segment) -> Segment {
  if points_left(segment) { Segment { start: segment.end, end: segment.start } } else { segment }
}

// How two segments meet. A crossing is `along / whole` of the way from the first one's start to its
// end. Most contacts are only tested, so that isn't yet turned into a point.
pub type Contact = apart | cross(Share) | touch(Point) | overlap(Segment)
pub data Share { along: i128, whole: i128 }

pub inline fn contact(a: Segment, b: Segment) -> Contact {
  claim never panics

  u = step(a.start, a.end)
  v = step(b.start, b.end)
  w = step(a.start, b.start)

  // The lines meet at a.start + u * along_a / whole, which is b.start + v * along_b / whole.
  var whole = cross_product(u, v), along_a = cross_product(w, v), along_b = cross_product(w, u)
  if whole == 0 {
    return if along_a == 0 and along_b == 0 { contact_on_one_line(a, b) } else { :apart }
  }

  if whole < 0 { (whole, along_a, along_b) = (-whole, -along_a, -along_b) }
  if not (0 <= along_a <= whole and 0 <= along_b <= whole) { return :apart }
  if along_a == 0 { return :touch(a.start) }
  if along_a == whole { return :touch(a.end) }
  if along_b == 0 { return :touch(b.start) }
  if along_b == whole { return :touch(b.end) }
  :cross(Share { along: along_a, whole })
}

fn contact_on_one_line(a: Segment, b: Segment) -> Contact {
  start = max(rightward(a).start, rightward(b).start)
  end = min(rightward(a).end, rightward(b).end)
  if end < start {
    :apart
  } else if start == end {
    :touch(start)
  } else {
    :overlap(Segment { start, end })
  }
}

pub type Offset = Int where -0xffff_ffff <= it <= 0xffff_ffff
pub data Step { x: Offset, y: Offset }

pub inline fn step(from: Point, to: Point) -> Step {
  Step { x: Int(to.x) - from.x, y: Int(to.y) - from.y }
}

pub inline fn cross_product(u: Step, v: Step) -> i128 { i128(u.x) * v.y - i128(u.y) * v.x }
