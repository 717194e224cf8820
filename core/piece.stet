// The part of a segment that's in a strip.

import ./geometry { Segment }
import ./height { height_at }
import ./pairs { Pairs }
import ./strip { Strip }

// `segment` is the whole segment, pointing right, and `id` is its place in the caller's list. Its
// heights within the strip, rounded down, run from `low` to `high`. Rounding can't separate two
// pieces that meet, since the height where they do rounds the same way for both.
pub data Piece { segment: Segment, id: u32, low: i32, high: i32 }

pub inline fn Piece.of(segment: Segment, id: u32, strip: Strip) -> Piece {
  y0 = if segment.start.x < strip.left {
    height_at(segment, strip.left).whole
  } else {
    segment.start.y
  }

  y1 = if segment.end.x > strip.right {
    height_at(segment, strip.right).whole
  } else {
    segment.end.y
  }

  Piece { segment, id, low: min(y0, y1), high: max(y0, y1) }
}

pub inline fn add_if_owned(strip: Strip, a: Piece, b: Piece, edit found: Pairs) {
  if strip.owns(a.segment, b.segment) { found.add(a.id, b.id, pairs.other) }
}
