// Finds which pairs of segments meet.

import parallel
import ./geometry { Segment, rightward }
import ./piece { Pair, Piece }
import ./plan { Plan }
import ./sweep { sweep }

// These change how the work is divided, and never the answer. Tests make them tiny, so that a small
// drawing is handled as a large one is.
pub data Tuning {
  strip_size: Size = 8192,  // A strip of this many pieces fits in a core's cache.
}

// Returns each pair once, sorted by its first id and then by its second.
pub fn find_pairs(segments: [Segment], tuning: Tuning = Tuning {}) -> List<Pair> {
  plan = Plan(segments, tuning.strip_size)
  var pairs = parallel
    .filled_by(plan.strips.size, k => {
      strip = plan.strips[k]
      var pieces = plan.ids_in(k).map(id => Piece.of(rightward(segments[id]), id, strip))
      pieces.sort_by_int(piece => piece.low)

      var found = List<Pair>()
      sweep(strip, pieces, edit found)
      found
    })
    .flatten()

  parallel.sort_by_int(edit pairs, pair => (Int(pair.first) - (1 << 31)) * (1 << 32) + pair.second)
  pairs
}
