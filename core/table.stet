// A strip's pieces, laid out for the sweep.

import masks
import cpu/simd512
import sorted/numbers
import ./clipping { clip }
import ./geometry { Segment }
import ./pairs { lanes }
import ./piece { Piece }
import ./row { Row }
import ./strip { Strip }

// The pieces from lowest to highest, with a list for each field of a Row, so that they load as
// vectors. The lists end in padding, whose tolerance is NaN so that it's never near anything.
pub type Table {
  pub readonly size: Size,
  id: List<u32>,
  x0: List<i32>,
  y0: List<i32>,
  x1: List<i32>,
  y1: List<i32>,
  enter: List<F32>,
  leave: List<F32>,
  low: List<i32>,
  high: List<i32>,
  tolerance: List<F32>,
}
  where size + 2 * lanes
    == id.size
    == x0.size
    == y0.size
    == x1.size
    == y1.size
    == enter.size
    == leave.size
    == low.size
    == high.size
    == tolerance.size

simd fn order_by_low(strip: Strip, pieces: [Piece]) -> List<u64> {
  simd512.enable()
  var order = List.filled_by(pieces.size, at => {
    low = clip(pieces[at].segment, strip).low
    (u64(Int(low) + (1 << 31)) << 32) | u64(at)
  })

  numbers.sort_u64s(edit order)
  order
}

pub simd fn Table.of(strip: Strip, pieces: [Piece]) -> Table {
  simd512.enable()
  size = pieces.size + 2 * lanes
  var id = List.filled(size, u32(0))
  var x0 = List.filled(size, i32(0)), y0 = List.filled(size, i32(0))
  var x1 = List.filled(size, i32(0)), y1 = List.filled(size, i32(0))
  for at, key in order_by_low(strip, pieces) {
    piece = pieces[u32.wrap(key)]
    id[at] = piece.id
    (x0[at], y0[at]) = (piece.segment.start.x, piece.segment.start.y)
    (x1[at], y1[at]) = (piece.segment.end.x, piece.segment.end.y)
  }

  var enter = List.filled(size, F32(0)), leave = List.filled(size, F32(0))
  var low = List.filled(size, i32(0)), high = List.filled(size, i32(0))
  var tolerance = List.filled(size, F32(0))
  for at in 0..pieces.size {
    clipped = clip(Segment(x0[at], y0[at], x1[at], y1[at]), strip)
    (enter[at], leave[at], tolerance[at]) = (clipped.enter, clipped.leave, clipped.tolerance)
    (low[at], high[at]) = (clipped.low, clipped.high)
  }

  low[pieces.size..].fill(i32.max_value())
  tolerance[pieces.size..].fill(F32.nan())
  Table { size: pieces.size, id, x0, y0, x1, y1, enter, leave, low, high, tolerance }
}

pub inline fn Table.piece(self, at: Int) -> Piece {
  Piece { segment: Segment(@x0[at], @y0[at], @x1[at], @y1[at]), id: @id[at] }
}

// Lane k has piece `at + k * stride`, so with a stride of 0 they all have the same one.
pub inline fn Table.row(self, at: Size, stride: Stride) -> Row {
  require at <= @size + lanes

  Row {
    id: load(@id, at, stride),
    x0: load(@x0, at, stride),
    y0: load(@y0, at, stride),
    x1: load(@x1, at, stride),
    y1: load(@y1, at, stride),
    enter: load(@enter, at, stride),
    leave: load(@leave, at, stride),
    low: load(@low, at, stride),
    high: load(@high, at, stride),
    tolerance: load(@tolerance, at, stride),
  }
}

pub type Stride = Int where 0 <= it <= 1

inline fn load<T: Plain>(items: [T], at: Size, stride: Stride) -> [T; lanes] {
  require at + lanes <= items.size

  var loaded = [items[at]; lanes]
  if stride == 1 {
    for k in 0..lanes { loaded[k] = items[at + k] }
  }

  loaded
}

// Whether a later piece starts no higher than piece `at` ends.
pub inline fn Table.reaches(self, at: Size, later: Size) -> Bool {
  later < @size and @low[later] <= @high[at]
}

// Has bit k set if piece `later + k` starts no higher than piece `at + k` ends.
pub inline fn Table.lanes_reaching(self, at: Size, later: Size) -> u16 {
  (high, low) = (load(@high, at, 1), load(@low, later, 1))
  masks.bitmask_x16(k => low[k] <= high[k])
}
