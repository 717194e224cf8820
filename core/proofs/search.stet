// Shows that a strip's stages and its halves deal with all of its pairs between them.

part of search

import ../terms { points_right }
import ./sides

proof fn stages_add_up(
  strip: Strip,
  pieces: [Piece],
  rest: [Piece],
  left: [Piece],
  earlier: Pairs,
  found: Pairs,
) {
  require leaves_only(strip, pieces, rest, earlier), leaves_only(strip, rest, left, found)
  require found.has_all(earlier)

  claim leaves_only(strip, pieces, left, found)
}

spec fn has_searched(half: Strip, pieces: [Piece], found: Pairs) -> Bool {
  leaves_only(half, pieces.filter(piece => half.is_reached_by(piece.segment)), [], found)
}

proof fn halves_add_up(
  strip: Strip,
  middle: i32,
  pieces: [Piece],
  in_left: Pairs,
  in_right: Pairs,
  found: Pairs,
) {
  spec (left, right) = (Strip { ..strip, right: middle }, Strip { ..strip, left: middle })

  require are_in(strip, pieces), found.has_all(in_left), found.has_all(in_right)
  require has_searched(left, pieces, in_left), has_searched(right, pieces, in_right)

  claim leaves_only(strip, pieces, [], found)

  prove every a in pieces {
    every b in pieces { is_dealt_with(strip, a, b, found) }
  } by {
    // One half or the other owns any pair that the strip does.
    if strip.owns(a.segment, b.segment) {
      a_half_finds_its_pair(left, pieces, a, b, in_left)
      a_half_finds_its_pair(right, pieces, a, b, in_right)
    }
  }
}

proof fn a_half_finds_its_pair(half: Strip, pieces: [Piece], a: Piece, b: Piece, found: Pairs) {
  require has_searched(half, pieces, found), pieces.has(a), pieces.has(b)
  require points_right(a.segment), points_right(b.segment)

  claim if half.owns(a.segment, b.segment) { a.id == b.id or found.has(a.id, b.id) } by {
    sides.either_order_has_one_owner(a.segment, b.segment, half)
    prove is_dealt_with(half, a, b, found)
  }
}

spec fn has_piece(pieces: [Piece], segments: [Segment], id: u32) -> Bool {
  id < segments.size and pieces.has(Piece { segment: rightward(segments[id]), id })
}

spec fn owns_either_way(strip: Strip, a: Segment, b: Segment) -> Bool {
  opaque

  strip.owns(rightward(a), rightward(b))
}

spec fn has_pairs_of(strip: Strip, segments: [Segment], found: Pairs) -> Bool {
  every i: u32 {
    every j: u32 {
      if i < j < segments.size and owns_either_way(strip, segments[i], segments[j]) {
        found.stores(i, j)
      }
    }
  }
}

proof fn its_pieces_have_its_pairs(
  strip: Strip,
  segments: [Segment],
  pieces: [Piece],
  found: Pairs,
) {
  require leaves_only(strip, pieces, [], found)
  require every id: u32 {
    if id < segments.size and strip.is_reached_by(rightward(segments[id])) {
      has_piece(pieces, segments, id)
    }
  }

  claim has_pairs_of(strip, segments, found)

  prove every i: u32 {
    every j: u32 {
      if i < j < segments.size and owns_either_way(strip, segments[i], segments[j]) {
        found.stores(i, j)
      }
    }
  } by {
    spec (a, b) = (rightward(segments[i]), rightward(segments[j]))
    sides.either_order_has_one_owner(a, b, strip)
  }
}

proof fn a_pair_has_an_owner(plan: Plan, a: Segment, b: Segment) {
  claim contact(a, b) is :apart or any strip in plan.strips { owns_either_way(strip, a, b) }

  if contact(a, b) is not :apart {
    direction_doesnt_part_them(a, b)
    prove every k in 0..plan.strips.size {
      owns_either_way(Strip { ..whole_plane, left: plan.strips[k].right }, a, b)
        or any earlier in 0..k + 1 { owns_either_way(plan.strips[earlier], a, b) }
    }
  }
}

proof fn direction_doesnt_part_them(a: Segment, b: Segment) {
  require contact(a, b) is not :apart

  claim owns_either_way(whole_plane, a, b)

  prove contact(rightward(a), rightward(b)) is not :apart
}
