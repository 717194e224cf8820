// The terms that claims use to say what's true of segments. None of them calls the package's code.

import ./geometry { Point, Segment }

// Positive if the point (x / d, y / d) is to the left of the segment's line, and zero if it's on
// it.
pub spec fn turn(s: Segment, x: Int, y: Int, d: Int) -> Int {
  (s.end.x - s.start.x) * (y - s.start.y * d) - (s.end.y - s.start.y) * (x - s.start.x * d)
}

// Whether the point (x / d, y / d) is on a segment.
pub spec fn passes_through(s: Segment, x: Int, y: Int, d: Int) -> Bool {
  d > 0
    and turn(s, x, y, d) == 0
    and min(s.start.x, s.end.x) * d <= x <= max(s.start.x, s.end.x) * d
    and min(s.start.y, s.end.y) * d <= y <= max(s.start.y, s.end.y) * d
}

pub spec fn is_on(s: Segment, p: Point) -> Bool { passes_through(s, p.x, p.y, 1) }

pub spec fn is_end(s: Segment, p: Point) -> Bool { p == s.start or p == s.end }

// Whether the point (x / d, y / d) is in the cell of a whole point.
pub spec fn is_in_cell(center: Point, x: Int, y: Int, d: Int) -> Bool {
  d > 0 and -d <= 2 * (x - center.x * d) < d and -d <= 2 * (y - center.y * d) < d
}

// The cross product of the step from p to q and the segment's direction.
pub spec fn across(p: Point, q: Point, s: Segment) -> Int {
  (q.x - p.x) * (s.end.y - s.start.y) - (q.y - p.y) * (s.end.x - s.start.x)
}

// Whether a segment points right, or up if it's vertical.
pub spec fn points_right(s: Segment) -> Bool {
  s.start.x < s.end.x or (s.start.x == s.end.x and s.start.y <= s.end.y)
}

// A segment that points right is measured in steps, one for each x. A vertical one is a single
// step.
pub spec fn run_of(s: Segment) -> Int { max(s.end.x - s.start.x, 1) }

pub spec fn rise_of(s: Segment) -> Int { s.end.y - s.start.y }

// The height after n steps is this over the run.
pub spec fn height_times_run(s: Segment, n: Int) -> Int { s.start.y * run_of(s) + n * rise_of(s) }

// The fractions are a / p, b / q and c / r.
pub proof fn fractions_are_ordered(a: Int, p: Int, b: Int, q: Int, c: Int, r: Int) {
  require p > 0, q > 0, r > 0

  claim if a * q <= b * p and b * r <= c * q { a * r <= c * p }
  claim if a * q < b * p and b * r <= c * q { a * r < c * p }
  claim if a * q <= b * p and b * r < c * q { a * r < c * p }
}
