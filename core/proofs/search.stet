// Shows that a strip's stages and its halves deal with all of its pairs between them.

part of search

import ../terms { points_right }
import ./sides

proof fn stages_add_up(
  strip: Strip,
  pieces: [Piece],
  rest: [Piece],
  left: [Piece],
  earlier: Pairs,
  found: Pairs,
) {
  require leaves_only(strip, pieces, rest, earlier), leaves_only(strip, rest, left, found)
  require found.has_all(earlier)

  claim leaves_only(strip, pieces, left, found)
}

spec fn has_searched(half: Strip, pieces: [Piece], found: Pairs) -> Bool {
  leaves_only(half, pieces.filter(piece => half.is_reached_by(piece.segment)), [], found)
}

proof fn halves_add_up(
  strip: Strip,
  middle: i32,
  pieces: [Piece],
  in_left: Pairs,
  in_right: Pairs,
  found: Pairs,
) {
  spec (left, right) = (Strip { ..strip, right: middle }, Strip { ..strip, left: middle })

  require are_in(strip, pieces), found.has_all(in_left), found.has_all(in_right)
  require has_searched(left, pieces, in_left), has_searched(right, pieces, in_right)

  claim leaves_only(strip, pieces, [], found)

  prove every a in pieces {
    every b in pieces { is_dealt_with(strip, a, b, found) }
  } by {
    if strip.owns(a.segment, b.segment) {
      prove left.owns(a.segment, b.segment) or right.owns(a.segment, b.segment)
      a_half_finds_its_pair(left, pieces, a, b, in_left)
      a_half_finds_its_pair(right, pieces, a, b, in_right)
    }
  }
}

proof fn a_half_finds_its_pair(half: Strip, pieces: [Piece], a: Piece, b: Piece, found: Pairs) {
  require has_searched(half, pieces, found), pieces.has(a), pieces.has(b)
  require points_right(a.segment), points_right(b.segment)

  claim if half.owns(a.segment, b.segment) { a.id == b.id or found.has(a.id, b.id) } by {
    sides.either_order_has_one_owner(a.segment, b.segment, half)
    prove is_dealt_with(half, a, b, found)
  }
}
