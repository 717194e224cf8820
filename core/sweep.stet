// Sweeps a strip's pieces from bottom to top, and tests each against those that start beside it.

import hint
import masks
import cpu/simd512
import sorted/numbers
import ./pairs { Pairs, lanes }
import ./piece { Piece, add_if_owned }
import ./geometry { Segment }
import ./row { Row, greater, lesser }
import ./strip { Strip }

// The pieces from lowest to highest, with a list for each field of a Row, so that they load as
// vectors. The lists end in padding, whose tolerance is NaN so that it's never near anything.
type Table {
  size: Size,
  id: List<u32>,
  x0: List<i32>,
  y0: List<i32>,
  x1: List<i32>,
  y1: List<i32>,
  enter: List<F32>,
  leave: List<F32>,
  low: List<i32>,
  high: List<i32>,
  tolerance: List<F32>,
}
  where size + 2 * lanes
    == id.size
    == x0.size
    == y0.size
    == x1.size
    == y1.size
    == enter.size
    == leave.size
    == low.size
    == high.size
    == tolerance.size

data Clipped { enter: F32, leave: F32, low: i32, high: i32, tolerance: F32 }

// The heights are off by less than 2^-18 before they're rounded outward. That can't separate two
// pieces that meet, since it would take two whole numbers within 2^-18 of where they do.
inline fn clip(x0: i32, y0: i32, x1: i32, y1: i32, left: F64, right: F64) -> Clipped {
  (width, rise) = (F64(x1) - F64(x0), F64(y1) - F64(y0))
  per_width = 1.0 / greater(width, 1.0)
  enter = greater(left - F64(x0), 0.0) * per_width
  leave = if F64(x1) > right { (right - F64(x0)) * per_width } else { 1.0 }
  (first, last) = (enter.mul_add(rise, F64(y0)), leave.mul_add(rise, F64(y0)))
  Clipped {
    enter: F32(enter),
    leave: F32(leave),
    low: coordinate(lesser(first, last).floor()),
    high: coordinate(greater(first, last).ceil()),
    tolerance: row.tolerance_for(width, rise.abs()),
  }
}

// Rounding outward may go one past the coordinates' range.
inline fn coordinate(y: F64) -> i32 { i32(y.to_int_clamped(-(1 << 31), (1 << 31) - 1)) }

simd fn order_by_low(strip: Strip, pieces: [Piece]) -> List<u64> {
  simd512.enable()
  (left, right) = (F64(strip.left), F64(strip.right))
  var order = List.filled_by(pieces.size, at => {
    Segment { start, end } = pieces[at].segment
    low = clip(start.x, start.y, end.x, end.y, left, right).low
    (u64(Int(low) + (1 << 31)) << 32) | u64(at)
  })

  numbers.sort_u64s(edit order)
  order
}

simd fn Table.of(strip: Strip, pieces: [Piece]) -> Table {
  simd512.enable()
  size = pieces.size + 2 * lanes
  var id = List.filled(size, u32(0))
  var x0 = List.filled(size, i32(0)), y0 = List.filled(size, i32(0))
  var x1 = List.filled(size, i32(0)), y1 = List.filled(size, i32(0))
  for at, key in order_by_low(strip, pieces) {
    piece = pieces[u32.wrap(key)]
    id[at] = piece.id
    (x0[at], y0[at]) = (piece.segment.start.x, piece.segment.start.y)
    (x1[at], y1[at]) = (piece.segment.end.x, piece.segment.end.y)
  }

  (left, right) = (F64(strip.left), F64(strip.right))
  var enter = List.filled(size, F32(0)), leave = List.filled(size, F32(0))
  var low = List.filled(size, i32(0)), high = List.filled(size, i32(0))
  var tolerance = List.filled(size, F32(0))
  for at in 0..pieces.size {
    clipped = clip(x0[at], y0[at], x1[at], y1[at], left, right)
    (enter[at], leave[at], tolerance[at]) = (clipped.enter, clipped.leave, clipped.tolerance)
    (low[at], high[at]) = (clipped.low, clipped.high)
  }

  low[pieces.size..].fill(i32.max_value())
  tolerance[pieces.size..].fill(F32.nan())
  Table { size: pieces.size, id, x0, y0, x1, y1, enter, leave, low, high, tolerance }
}

inline fn Table.piece(self, at: Int) -> Piece {
  Piece { segment: Segment(@x0[at], @y0[at], @x1[at], @y1[at]), id: @id[at] }
}

// Lane k has piece `at + k * stride`, so with a stride of 0 they all have the same one.
inline fn Table.row(self, at: Size, stride: Stride) -> Row {
  require at <= @size + lanes

  Row {
    id: load(@id, at, stride),
    x0: load(@x0, at, stride),
    y0: load(@y0, at, stride),
    x1: load(@x1, at, stride),
    y1: load(@y1, at, stride),
    enter: load(@enter, at, stride),
    leave: load(@leave, at, stride),
    low: load(@low, at, stride),
    high: load(@high, at, stride),
    tolerance: load(@tolerance, at, stride),
  }
}

type Stride = Int where 0 <= it <= 1

inline fn load<T: Plain>(items: [T], at: Size, stride: Stride) -> [T; lanes] {
  require at + lanes <= items.size

  var loaded = [items[at]; lanes]
  if stride == 1 {
    for k in 0..lanes { loaded[k] = items[at + k] }
  }

  loaded
}

// Adds the pairs that the strip owns to `found`, and removes each piece once it's finished with.
//
// It stops early if the strip proves crowded, which is when it has made many more than `patience`
// fruitless comparisons for each piece. No pair of the pieces that are left has been dealt with.
pub fn sweep(strip: Strip, edit pieces: List<Piece>, patience: Size?, edit found: Pairs) {
  table = Table.of(strip, pieces)
  finished = table.sweep(strip, patience, edit found)
  pieces = List.filled_by(table.size - finished, at => table.piece(finished + at))
}

simd fn Table.sweep(self, strip: Strip, patience: Size?, edit found: Pairs) -> Int {
  simd512.enable()
  (first_x, last_x) = (i32(strip.left), i32(strip.right - 1))
  head_start = @size / 16 + 16  // This lets it get through a small knot.
  var waste = 0
  for i in 0..@size {
    if patience is some(each) and waste > each * (i + head_start) { return i }

    a = @row(i, 0)
    var at: Size = i + 1
    while at < @size and @low[at] <= @high[i] {
      b = @row(at, 1)
      verdicts = row.compare(a, b, first_x, last_x)
      found.add_lanes(a.id, b.id, verdicts.kinds, verdicts.met)
      waste += Int(verdicts.met == 0)
      if verdicts.unsure != 0 {
        hint.cold_path()
        waste += 2 * verdicts.unsure.count_ones()
        @settle(strip, i, 0, at, verdicts.unsure, edit found)
      }

      at += lanes
    }
  }

  @size
}

fn Table.settle(
  self,
  strip: Strip,
  i: Int,
  stride: Stride,
  at: Int,
  unsure: u16,
  edit found: Pairs,
) {
  hint.no_inline()
  var left = u64(unsure)
  while left != 0 {
    k = masks.first_set_bit(left)
    add_if_owned(strip, @piece(i + k * stride), @piece(at + k), edit found)
    left = masks.clear_first_set_bit(left)
  }
}
