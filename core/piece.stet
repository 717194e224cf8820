// The part of a segment that a sweep works on.

import ./geometry { Segment }

// `segment` points right, and `id` is its place in the caller's list. The piece's heights, rounded
// down, run from `low` to `high`.
pub data Piece { segment: Segment, id: u32, low: i32, high: i32 }

pub fn Piece.of(segment: Segment, id: u32) -> Piece {
  (y0, y1) = (segment.start.y, segment.end.y)
  Piece { segment, id, low: min(y0, y1), high: max(y0, y1) }
}

// Two segments that meet, by their ids.
pub data Pair { first: u32, second: u32 }

pub inline fn Pair.of(a: Piece, b: Piece) -> Pair {
  Pair { first: min(a.id, b.id), second: max(a.id, b.id) }
}
