// Finds which pairs of segments meet.

import parallel
import ./geometry { Segment, rightward }
import ./piece { Pair, Piece }
import ./sweep { sweep }

// Returns each pair once, sorted by its first id and then by its second.
pub fn find_pairs(segments: [Segment]) -> List<Pair> {
  var pieces = List.filled_by(segments.size, id => Piece.of(rightward(segments[id]), u32(id)))
  pieces.sort_by_int(piece => piece.low)

  var pairs = List<Pair>()
  sweep(pieces, edit pairs)
  parallel.sort_by_int(
    edit pairs,
    pair => ((Int(pair.first) - (1 << 31)) * (1 << 32)) + pair.second,
  )
  pairs
}
