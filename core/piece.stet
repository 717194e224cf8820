// The part of a segment that's in a strip.

import ./geometry { Segment }
import ./pairs { Pairs }
import ./strip { Strip }

// `segment` is the whole segment, pointing right, and `id` is its place in the caller's list.
pub data Piece { segment: Segment, id: u32 }

pub spec fn are_in(strip: Strip, pieces: [Piece]) -> Bool {
  every piece in pieces { strip.has_part_of(piece.segment) }
}

// Whether two pieces have been added, if they're a pair that the strip owns.
pub spec fn is_dealt_with(strip: Strip, a: Piece, b: Piece, found: Pairs) -> Bool {
  a.id == b.id or not is_owned(strip, a, b) or not is_owned(strip, b, a) or found.has(a.id, b.id)
}

pub spec fn is_owned(strip: Strip, a: Piece, b: Piece) -> Bool {
  opaque

  strip.owns(a.segment, b.segment)
}

// Whether every two of the pieces have been dealt with, unless both are among those that are left.
pub spec fn leaves_only(strip: Strip, pieces: [Piece], left: [Piece], found: Pairs) -> Bool {
  opaque

  every a in pieces {
    every b in pieces {
      (left.has(a) and left.has(b)) or is_dealt_with(strip, a, b, found)
    }
  }
}

pub inline fn add_if_owned(strip: Strip, a: Piece, b: Piece, edit found: Pairs) {
  claim is_dealt_with(strip, a, b, found) and found.has_all(old found)

  if strip.owns(a.segment, b.segment) {
    is_crossing = geometry.contact(a.segment, b.segment) is :cross(_)
    found.add(a.id, b.id, if is_crossing { pairs.crossing } else { pairs.other })
  }
}
