// Finds the pieces that lie well inside the gap between two stairs, and so need no exact search.

part proofs/gaps

import cpu/simd
import cpu/simd512
import ./geometry { Point, Segment }
import ./piece { Piece }
import ./proofs/staircases { are_in_order_for, meets_only }
import ./strip { Strip }

// The heights here are off by less than 2^-15, so a gap this wide is real.
const margin = 1.0 / 1024.0

// This is far beyond any height.
const far = 1e18

// This many binary searches go on side by side.
const group_size = 64

// The part of a segment that's in a strip. Its x coordinates count from the strip's left boundary.
data Part { x0: F64, y0: F64, x1: F64, y1: F64, slope: F64 }

inline fn Part.of(segment: Segment, strip: Strip) -> Part {
  Segment { start, end } = segment
  slope = F64(Int(end.y) - start.y) / F64(max(Int(end.x) - start.x, 1))
  (left, right) = (max(strip.left, start.x), min(strip.right, end.x))
  Part {
    x0: F64(left - strip.left),
    y0: slope.mul_add(F64(left - start.x), F64(start.y)),
    x1: F64(right - strip.left),
    y1: slope.mul_add(F64(right - end.x), F64(end.y)),
    slope,
  }
}

// Returns true for each piece that surely meets no stair.
pub simd fn clear_of_stairs(strip: Strip, stairs: [Piece], pieces: [Piece]) -> List<Bool> {
  claim result.size == pieces.size
  claim every at, piece in pieces {
    if result[at] { is_clear_of(stairs, piece.segment, strip) }
  }

  simd.enable_gathers()
  simd512.enable()

  levels = stairs.size.bit_width()
  lines = Lines.of(strip, stairs, (1 << levels) + 1)
  var is_clear = List<Bool>()
  var x0 = [0.0; group_size]
  var y0 = [0.0; group_size]
  var x1 = [0.0; group_size]
  var y1 = [0.0; group_size]
  while is_clear.size < pieces.size {
    done = is_clear.size
    group = pieces[done..].first_items(group_size)
    for k, piece in group {
      invariant every i in 0..k {
        are_ends(x0[i], y0[i], x1[i], y1[i], group[i].segment, strip)
      }

      part = Part.of(piece.segment, strip)
      proof part_has_the_ends(piece.segment, strip)
      (x0[k], y0[k], x1[k], y1[k]) = (part.x0, part.y0, part.x1, part.y1)
    }

    // The search is vectorized only if it takes a whole group. Spare lanes do no harm.
    var below = [0; group_size]
    for level in reverse 0..levels {
      for k in 0..group_size {
        next = below[k] | (1 << level)
        below[k] = if lines.height(next, x0[k]) < y0[k] { next } else { below[k] }
      }
    }

    for k in 0..group.size {
      invariant is_clear.size == done + k and are_clear(is_clear, strip, stairs, pieces)

      is_in_gap = lines.surround(below[k], x0[k], y0[k]) & lines.surround(below[k], x1[k], y1[k])
      proof if is_in_gap {
        a_gap_is_clear(strip, stairs, lines, below[k], group[k].segment, x0[k], y0[k], x1[k], y1[k])
      }

      is_clear.push(is_in_gap)
    }
  }

  is_clear
}

pub spec fn is_clear_of(stairs: [Piece], s: Segment, strip: Strip) -> Bool {
  opaque

  not are_in_order_for(stairs, s, strip) or meets_only(s, stairs, 0, 0, strip)
}

// The stairs' heights at the left boundary, and their slopes. They have a floor below them, and are
// padded with ceilings.
data Lines { heights: List<F64>, slopes: List<F64> }

inline fn Lines.of(strip: Strip, stairs: [Piece], size: Size) -> Lines {
  claim result.stand_for(stairs, strip)

  var heights = List.filled(size, far), slopes = List.filled(size, 0.0)
  heights[0] = -far
  for k, stair in stairs {
    part = Part.of(stair.segment, strip)
    (heights[k + 1], slopes[k + 1]) = (part.y0, part.slope)
  }

  Lines { heights, slopes }
}

inline fn Lines.height(self, line: Int, x: F64) -> F64 { @slopes[line].mul_add(x, @heights[line]) }

// Whether a point is well above one line and well below the next.
inline fn Lines.surround(self, floor: Int, x: F64, y: F64) -> Bool {
  (@height(floor, x) < y - margin) & (@height(floor + 1, x) > y + margin)
}
