// The part of a segment that's in a strip.

import ./geometry { Segment }
import ./pairs { Pairs }
import ./strip { Strip }

// `segment` is the whole segment, pointing right, and `id` is its place in the caller's list.
pub data Piece { segment: Segment, id: u32 }

pub spec fn are_in(strip: Strip, pieces: [Piece]) -> Bool {
  every piece in pieces { strip.has_part_of(piece.segment) }
}

pub inline fn add_if_owned(strip: Strip, a: Piece, b: Piece, edit found: Pairs) {
  if strip.owns(a.segment, b.segment) {
    is_crossing = geometry.contact(a.segment, b.segment) is :cross(_)
    found.add(a.id, b.id, if is_crossing { pairs.crossing } else { pairs.other })
  }
}
