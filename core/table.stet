// A strip's pieces, laid out for the sweep.

import masks
import cpu/simd512
import sorted/numbers
import ./geometry { Segment }
import ./pairs { lanes }
import ./piece { Piece }
import ./row { Row, greater, lesser }
import ./strip { Strip }

// The pieces from lowest to highest, with a list for each field of a Row, so that they load as
// vectors. The lists end in padding, whose tolerance is NaN so that it's never near anything.
pub type Table {
  pub readonly size: Size,
  id: List<u32>,
  x0: List<i32>,
  y0: List<i32>,
  x1: List<i32>,
  y1: List<i32>,
  enter: List<F32>,
  leave: List<F32>,
  low: List<i32>,
  high: List<i32>,
  tolerance: List<F32>,
}
  where size + 2 * lanes
    == id.size
    == x0.size
    == y0.size
    == x1.size
    == y1.size
    == enter.size
    == leave.size
    == low.size
    == high.size
    == tolerance.size

data Clipped { enter: F32, leave: F32, low: i32, high: i32, tolerance: F32 }

// The heights are off by less than 2^-18 before they're rounded outward. That can't separate two
// pieces that meet, since it would take two whole numbers within 2^-18 of where they do.
inline fn clip(x0: i32, y0: i32, x1: i32, y1: i32, left: F64, right: F64) -> Clipped {
  (width, rise) = (F64(x1) - F64(x0), F64(y1) - F64(y0))
  per_width = 1.0 / greater(width, 1.0)
  enter = greater(left - F64(x0), 0.0) * per_width
  leave = if F64(x1) > right { (right - F64(x0)) * per_width } else { 1.0 }
  (first, last) = (enter.mul_add(rise, F64(y0)), leave.mul_add(rise, F64(y0)))
  Clipped {
    enter: F32(enter),
    leave: F32(leave),
    low: coordinate(lesser(first, last).floor()),
    high: coordinate(greater(first, last).ceil()),
    tolerance: row.tolerance_for(width, rise.abs()),
  }
}

// Rounding outward may go one past the coordinates' range.
inline fn coordinate(y: F64) -> i32 { i32(y.to_int_clamped(-(1 << 31), (1 << 31) - 1)) }

simd fn order_by_low(strip: Strip, pieces: [Piece]) -> List<u64> {
  simd512.enable()
  (left, right) = (F64(strip.left), F64(strip.right))
  var order = List.filled_by(pieces.size, at => {
    Segment { start, end } = pieces[at].segment
    low = clip(start.x, start.y, end.x, end.y, left, right).low
    (u64(Int(low) + (1 << 31)) << 32) | u64(at)
  })

  numbers.sort_u64s(edit order)
  order
}

pub simd fn Table.of(strip: Strip, pieces: [Piece]) -> Table {
  simd512.enable()
  size = pieces.size + 2 * lanes
  var id = List.filled(size, u32(0))
  var x0 = List.filled(size, i32(0)), y0 = List.filled(size, i32(0))
  var x1 = List.filled(size, i32(0)), y1 = List.filled(size, i32(0))
  for at, key in order_by_low(strip, pieces) {
    piece = pieces[u32.wrap(key)]
    id[at] = piece.id
    (x0[at], y0[at]) = (piece.segment.start.x, piece.segment.start.y)
    (x1[at], y1[at]) = (piece.segment.end.x, piece.segment.end.y)
  }

  (left, right) = (F64(strip.left), F64(strip.right))
  var enter = List.filled(size, F32(0)), leave = List.filled(size, F32(0))
  var low = List.filled(size, i32(0)), high = List.filled(size, i32(0))
  var tolerance = List.filled(size, F32(0))
  for at in 0..pieces.size {
    clipped = clip(x0[at], y0[at], x1[at], y1[at], left, right)
    (enter[at], leave[at], tolerance[at]) = (clipped.enter, clipped.leave, clipped.tolerance)
    (low[at], high[at]) = (clipped.low, clipped.high)
  }

  low[pieces.size..].fill(i32.max_value())
  tolerance[pieces.size..].fill(F32.nan())
  Table { size: pieces.size, id, x0, y0, x1, y1, enter, leave, low, high, tolerance }
}

pub inline fn Table.piece(self, at: Int) -> Piece {
  Piece { segment: Segment(@x0[at], @y0[at], @x1[at], @y1[at]), id: @id[at] }
}

// Lane k has piece `at + k * stride`, so with a stride of 0 they all have the same one.
pub inline fn Table.row(self, at: Size, stride: Stride) -> Row {
  require at <= @size + lanes

  Row {
    id: load(@id, at, stride),
    x0: load(@x0, at, stride),
    y0: load(@y0, at, stride),
    x1: load(@x1, at, stride),
    y1: load(@y1, at, stride),
    enter: load(@enter, at, stride),
    leave: load(@leave, at, stride),
    low: load(@low, at, stride),
    high: load(@high, at, stride),
    tolerance: load(@tolerance, at, stride),
  }
}

pub type Stride = Int where 0 <= it <= 1

inline fn load<T: Plain>(items: [T], at: Size, stride: Stride) -> [T; lanes] {
  require at + lanes <= items.size

  var loaded = [items[at]; lanes]
  if stride == 1 {
    for k in 0..lanes { loaded[k] = items[at + k] }
  }

  loaded
}

// Whether a later piece starts no higher than piece `at` ends.
pub inline fn Table.reaches(self, at: Size, later: Size) -> Bool {
  later < @size and @low[later] <= @high[at]
}

// Has bit k set if piece `later + k` starts no higher than piece `at + k` ends.
pub inline fn Table.lanes_reaching(self, at: Size, later: Size) -> u16 {
  (high, low) = (load(@high, at, 1), load(@low, later, 1))
  masks.bitmask_x16(k => low[k] <= high[k])
}
