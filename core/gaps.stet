// Finds the pieces that lie well inside the gap between two stairs, and so need no exact search.

import cpu/simd
import cpu/simd512
import ./geometry { Point, Segment }
import ./piece { Piece }
import ./strip { Strip }

// The heights here are off by less than 2^-16, so a gap this wide is real.
const margin = 1.0 / 1024.0

// This many binary searches go on side by side.
const group_size = 64

// The part of a segment that's in a strip. Its x coordinates count from the strip's left edge.
data Part { x0: F64, y0: F64, x1: F64, y1: F64, slope: F64 }

inline fn Part.of(segment: Segment, strip: Strip) -> Part {
  Segment { start, end } = segment
  slope = F64(Int(end.y) - start.y) / F64(max(Int(end.x) - start.x, 1))
  (left, right) = (max(strip.left, start.x), min(strip.right, end.x))
  Part {
    x0: F64(left - strip.left),
    y0: slope.mul_add(F64(left - start.x), F64(start.y)),
    x1: F64(right - strip.left),
    y1: slope.mul_add(F64(right - end.x), F64(end.y)),
    slope,
  }
}

// Returns true for each piece that surely meets no stair. The stairs have to span the strip, and be
// in order from bottom to top all the way across it.
pub simd fn clear_of_stairs(strip: Strip, stairs: [Piece], pieces: [Piece]) -> List<Bool> {
  simd.enable_gathers()
  simd512.enable()

  // The stairs have a floor below them, and are padded with ceilings to a power of two.
  levels = stairs.size.bit_width()
  var heights = List.filled((1 << levels) + 1, F64.infinity())
  var slopes = List.filled((1 << levels) + 1, 0.0)
  heights[0] = -F64.infinity()
  for k, stair in stairs {
    part = Part.of(stair.segment, strip)
    (heights[k + 1], slopes[k + 1]) = (part.y0, part.slope)
  }

  var is_clear = List<Bool>()
  var x0 = [0.0; group_size]
  var y0 = [0.0; group_size]
  var x1 = [0.0; group_size]
  var y1 = [0.0; group_size]
  for group in pieces.chunks(group_size) {
    for k, piece in group {
      part = Part.of(piece.segment, strip)
      (x0[k], y0[k], x1[k], y1[k]) = (part.x0, part.y0, part.x1, part.y1)
    }

    var below = [0; group_size]
    for level in reverse 0..levels {
      for k in 0..group.size {
        next = below[k] | (1 << level)
        below[k] = if slopes[next].mul_add(x0[k], heights[next]) < y0[k] { next } else { below[k] }
      }
    }

    for k in 0..group.size {
      (floor, ceiling) = (below[k], below[k] + 1)
      is_clear.push(
        (slopes[floor].mul_add(x0[k], heights[floor]) < y0[k] - margin)
          & (slopes[floor].mul_add(x1[k], heights[floor]) < y1[k] - margin)
          & (slopes[ceiling].mul_add(x0[k], heights[ceiling]) > y0[k] + margin)
          & (slopes[ceiling].mul_add(x1[k], heights[ceiling]) > y1[k] + margin)
      )
    }
  }

  is_clear
}
