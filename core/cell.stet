// The cell of a whole point (X, Y) is every place with X - 1/2 <= x < X + 1/2 and
// Y - 1/2 <= y < Y + 1/2. So it has its left and bottom sides, and only the corner between them.

import ./geometry { Point, Segment, Share, contact, cross_product, step }

// Returns the whole point whose cell holds two segments' crossing, or none if they don't cross.
pub inline fn of_crossing(a: Segment, b: Segment) -> Point? {
  claim never panics

  :cross(share) = contact(a, b) else return none
  Point { x: rounded(a.start.x, a.end.x, share), y: rounded(a.start.y, a.end.y, share) }
}

fn rounded(from: i32, to: i32, share: Share) -> i32 {
  require 0 < share.along < share.whole <= 1 << 65

  spec exact = from * share.whole + (to - from) * share.along

  claim -share.whole <= 2 * (exact - result * share.whole) < share.whole
  claim never panics

  i32(from + (2 * share.along * (Int(to) - from) + share.whole).floor_div(2 * share.whole))
}

// Whether a segment that points right has a point in a cell.
pub inline fn reaches(segment: Segment, center: Point) -> Bool {
  Segment { start, end } = segment
  start.x <= center.x <= end.x
    and min(start.y, end.y) <= center.y <= max(start.y, end.y)
    and not passes_below(segment, center)
    and not passes_above(segment, center)
}

// Whether the line through a segment that points right misses a cell, and is below it. A falling
// line through the bottom left corner doesn't miss it.
pub inline fn passes_below(segment: Segment, center: Point) -> Bool {
  lift(segment, center) >= breadth(segment) + Int(segment.end.y <= segment.start.y)
}

// The same, for a line that's above the cell. A single point has no line, and is on neither side.
pub inline fn passes_above(segment: Segment, center: Point) -> Bool {
  lift(segment, center) <= -max(breadth(segment), 1)
}

// How far a point is above a segment's line, times twice the segment's length.
inline fn lift(segment: Segment, point: Point) -> i128 {
  2 * cross_product(step(segment.start, segment.end), step(segment.start, point))
}

// The most that `lift` changes by, from a cell's center to one of its corners.
inline fn breadth(segment: Segment) -> Int {
  direction = step(segment.start, segment.end)
  direction.x.abs() + direction.y.abs()
}

// Whether a segment that reaches two cells gets to a's before b's. It may point any way.
pub inline fn is_earlier(segment: Segment, a: Point, b: Point) -> Bool {
  if a.x != b.x { return (a.x < b.x) == (segment.start.x < segment.end.x) }
  a.y != b.y and (a.y < b.y) == (segment.start.y < segment.end.y)
}
