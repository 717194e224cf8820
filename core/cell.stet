// The cell of a whole point (X, Y) is every place with X - 1/2 <= x < X + 1/2 and
// Y - 1/2 <= y < Y + 1/2. So it has its left and bottom sides, and only the corner between them.

import ./geometry { Point, Segment, Share }

// Returns the whole point whose cell holds the place that's a share of the way along a segment.
pub fn holding(segment: Segment, share: Share) -> Point {
  require 0 < share.along < share.whole <= 1 << 65

  Point {
    x: rounded(segment.start.x, segment.end.x, share),
    y: rounded(segment.start.y, segment.end.y, share),
  }
}

fn rounded(from: i32, to: i32, share: Share) -> i32 {
  require 0 < share.along < share.whole <= 1 << 65

  i32(from + (2 * share.along * (Int(to) - from) + share.whole).floor_div(2 * share.whole))
}
