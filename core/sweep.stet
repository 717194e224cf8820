// Sweeps a strip's pieces from bottom to top, and tests those whose boxes overlap.

import masks
import ./pairs { Pairs }
import ./piece { Piece, add_if_owned }
import ./strip { Strip }

// How many boxes are compared at a time.
const lanes = 16

// The sides of the pieces' boxes, in separate lists so that they load as vectors. Each list has a
// block of padding at its end.
data Boxes { lows: List<i32>, lefts: List<i32>, rights: List<i32> }

fn Boxes.of(pieces: [Piece]) -> Boxes {
  size = pieces.size + lanes
  var lows = List.filled(size, i32(0))
  var lefts = List.filled(size, i32(0))
  var rights = List.filled(size, i32(0))
  for i, piece in pieces {
    lows[i] = piece.low
    lefts[i] = piece.segment.start.x
    rights[i] = piece.segment.end.x
  }

  Boxes { lows, lefts, rights }
}

// Returns a bit for each box in the block at `at` that overlaps that of an earlier piece.
inline fn Boxes.overlapping(self, piece: Piece, at: Int) -> u64 {
  lows = @lows[at..at + lanes]
  lefts = @lefts[at..at + lanes]
  rights = @rights[at..at + lanes]
  masks.bitmask_x16(k => {
    (lows[k] <= piece.high)
      & (lefts[k] <= piece.segment.end.x)
      & (rights[k] >= piece.segment.start.x)
  })
}

// Adds the pairs that the strip owns to `found`. The pieces have to be sorted by `low`.
//
// It stops early if the strip proves crowded, which is when it has made many more than `patience`
// comparisons for each piece. It returns how many pieces it finished. Every pair that includes one
// of those has been dealt with, and no other pair has.
pub simd fn sweep(strip: Strip, pieces: [Piece], patience: Size?, edit found: Pairs) -> Int {
  boxes = Boxes.of(pieces)
  head_start = pieces.size / 16 + 16  // This lets it get through a small knot.
  var comparisons = 0
  for i, piece in pieces {
    if patience is some(each) and comparisons > each * (i + head_start) { return i }

    var at = i + 1
    while at < pieces.size and boxes.lows[at] <= piece.high {
      var near = boxes.overlapping(piece, at)
      if pieces.size - at < lanes { near &= (u64(1) << (pieces.size - at)) - 1 }
      comparisons += 1 + near.count_ones()
      while near != 0 {
        add_if_owned(strip, piece, pieces[at + masks.first_set_bit(near)], edit found)
        near = masks.clear_first_set_bit(near)
      }

      at += lanes
    }
  }

  pieces.size
}
