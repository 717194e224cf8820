// A strip's pieces, laid out for the sweep.

import masks
import cpu/simd512
import sorted/numbers
import ./clipping { Clipped, clip }
import ./geometry { Segment }
import ./pairs { lanes }
import ./piece { Piece, are_in }
import ./proofs/sides
import ./row { Row }
import ./strip { Strip }

// The pieces from lowest to highest, with a list for each field of a Row, so that they load as
// vectors. The lists end in padding, whose tolerance is NaN so that it's never near anything.
pub type Table {
  pub readonly strip: Strip,
  pub readonly size: Size,
  id: List<u32>,
  x0: List<i32>,
  y0: List<i32>,
  x1: List<i32>,
  y1: List<i32>,
  enter: List<F32>,
  leave: List<F32>,
  low: List<i32>,
  high: List<i32>,
  tolerance: List<F32>,
}
  where size + 2 * lanes
    == id.size
    == x0.size
    == y0.size
    == x1.size
    == y1.size
    == enter.size
    == leave.size
    == low.size
    == high.size
    == tolerance.size

// Whether the table describes its pieces' parts of the strip, from lowest to highest.
pub spec fn Table.is_sound(self) -> Bool {
  opaque

  (every at in 0..@size { @describes(at) }) and every j in 0..@size {
    every i in 0..j { @low[i] <= @low[j] }
  }
}

spec fn Table.describes(self, at: Int) -> Bool {
  0 <= at < @size and is_clipping_of(@clipped(at), @piece(at).segment, @strip)
}

spec fn is_clipping_of(clipped: Clipped, segment: Segment, strip: Strip) -> Bool {
  opaque

  clipped.describes(segment, strip)
}

spec fn Table.clipped(self, at: Int) -> Clipped {
  require 0 <= at < @size

  Clipped {
    enter: @enter[at],
    leave: @leave[at],
    low: @low[at],
    high: @high[at],
    tolerance: @tolerance[at],
  }
}

spec fn low_of(piece: Piece, strip: Strip) -> Int {
  opaque

  clip(piece.segment, strip).low
}

inline fn clip_piece(piece: Piece, strip: Strip) -> Clipped {
  claim result.low == low_of(piece, strip)
  claim if strip.has_part_of(piece.segment) { is_clipping_of(result, piece.segment, strip) }

  clip(piece.segment, strip)
}

// Returns the pieces' places in order, each in the lower half of a number.
simd fn order_by_low(strip: Strip, pieces: [Piece]) -> List<u64> {
  require pieces.size <= 1 << 32

  claim result.size == pieces.size
  claim every at in 0..pieces.size {
    any key in result { u32.wrap(key) == at }
  }

  claim every key in result {
    u32.wrap(key) < pieces.size and key >> 32 == low_of(pieces[u32.wrap(key)], strip) + (1 << 31)
  }

  claim every j in 0..result.size {
    every i in 0..j { result[i] <= result[j] }
  }

  simd512.enable()
  var order =
    List.filled_by(pieces.size, at => order_key(clip_piece(pieces[at], strip).low, u32(at)))
  prove every at, key in order {
    u32.wrap(key) == at and key >> 32 == low_of(pieces[at], strip) + (1 << 31)
  }

  numbers.sort_u64s(edit order)
  order
}

inline fn order_key(low: i32, at: u32) -> u64 {
  claim u32.wrap(result) == at and result >> 32 == low + (1 << 31)

  (u64(Int(low) + (1 << 31)) << 32) | at
}

pub simd fn Table.of(strip: Strip, pieces: [Piece]) -> Table {
  proved require are_in(strip, pieces)

  claim result.is_sound() and result.strip == strip and result.size == pieces.size
  claim every at in 0..result.size { pieces.has(result.piece(at)) }
  claim every piece in pieces {
    any at in 0..result.size { result.piece(at) == piece }
  }

  simd512.enable()
  size = pieces.size + 2 * lanes
  var id = List.filled(size, u32(0))
  var x0 = List.filled(size, i32(0)), y0 = List.filled(size, i32(0))
  var x1 = List.filled(size, i32(0)), y1 = List.filled(size, i32(0))
  order = order_by_low(strip, pieces)
  for at, key in order {
    piece = pieces[u32.wrap(key)]
    id[at] = piece.id
    (x0[at], y0[at]) = (piece.segment.start.x, piece.segment.start.y)
    (x1[at], y1[at]) = (piece.segment.end.x, piece.segment.end.y)
  }

  var enter = List.filled(size, F32(0)), leave = List.filled(size, F32(0))
  var low = List.filled(size, i32(0)), high = List.filled(size, i32(0))
  var tolerance = List.filled(size, F32(0))
  for at in 0..pieces.size {
    invariant every i in 0..at {
      low[i] == low_of(pieces[u32.wrap(order[i])], strip)
        and is_clipping_of(
          Clipped {
            enter: enter[i],
            leave: leave[i],
            low: low[i],
            high: high[i],
            tolerance: tolerance[i],
          },
          Segment(x0[i], y0[i], x1[i], y1[i]),
          strip,
        )
    }

    clipped =
      clip_piece(Piece { segment: Segment(x0[at], y0[at], x1[at], y1[at]), id: id[at] }, strip)
    (enter[at], leave[at], tolerance[at]) = (clipped.enter, clipped.leave, clipped.tolerance)
    (low[at], high[at]) = (clipped.low, clipped.high)
  }

  low[pieces.size..].fill(i32.max_value())
  tolerance[pieces.size..].fill(F32.nan())
  Table { strip, size: pieces.size, id, x0, y0, x1, y1, enter, leave, low, high, tolerance }
}

pub inline fn Table.piece(self, at: Int) -> Piece {
  Piece { segment: Segment(@x0[at], @y0[at], @x1[at], @y1[at]), id: @id[at] }
}

// Lane k has piece `at + k * stride`, so with a stride of 0 they all have the same one.
pub inline fn Table.row(self, at: Size, stride: Stride) -> Row {
  require at <= @size + lanes

  claim every k in 0..lanes { @has_in_lane(result, k, at + k * stride) }

  Row {
    id: load(@id, at, stride),
    x0: load(@x0, at, stride),
    y0: load(@y0, at, stride),
    x1: load(@x1, at, stride),
    y1: load(@y1, at, stride),
    enter: load(@enter, at, stride),
    leave: load(@leave, at, stride),
    low: load(@low, at, stride),
    high: load(@high, at, stride),
    tolerance: load(@tolerance, at, stride),
  }
}

pub spec fn Table.has_in_lane(self, loaded: Row, k: masks.Lane16, at: Int) -> Bool {
  opaque

  if 0 <= at < @size {
    loaded.id[k] == @piece(at).id
      and loaded.segment(k) == @piece(at).segment
      and identical(loaded.clipped(k), @clipped(at))
  }
}

pub type Stride = Int where 0 <= it <= 1

inline fn load<T: Plain>(items: [T], at: Size, stride: Stride) -> [T; lanes] {
  require at + lanes <= items.size

  claim every k in 0..lanes { identical(result[k], items[at + k * stride]) }

  var loaded = [items[at]; lanes]
  if stride == 1 {
    for k in 0..lanes { loaded[k] = items[at + k] }
  }

  loaded
}

// Whether a later piece starts no higher than piece `at` ends.
pub inline fn Table.reaches(self, at: Size, later: Size) -> Bool {
  later < @size and @low[later] <= @high[at]
}

// Has bit k set if piece `later + k` starts no higher than piece `at + k` ends.
pub inline fn Table.lanes_reaching(self, at: Size, later: Size) -> u16 {
  claim every k in 0..lanes {
    if @overlaps(at + k, later + k) { has_bit(result, k) }
  }

  (high, low) = (load(@high, at, 1), load(@low, later, 1))
  masks.bitmask_x16(k => low[k] <= high[k])
}

// Whether piece j starts no higher than an earlier piece i ends.
pub spec fn Table.overlaps(self, i: Int, j: Int) -> Bool {
  0 <= i < j < @size and @low[j] <= @high[i]
}

pub proof fn owned_pairs_overlap(sorted: Table, i: Int, j: Int) {
  require sorted.is_sound(), 0 <= i < j < sorted.size

  claim if sorted.strip.owns(sorted.piece(i).segment, sorted.piece(j).segment) {
    sorted.overlaps(i, j)
  } by {
    prove sorted.describes(i) and sorted.describes(j)
    sides.an_owned_pair_is_near(sorted.piece(i).segment, sorted.piece(j).segment, sorted.strip)
  }
}

pub proof fn lanes_are_a_pair(sorted: Table, a: Row, b: Row, k: masks.Lane16, i: Int, j: Int) {
  require sorted.is_sound(), sorted.has_in_lane(a, k, i), sorted.has_in_lane(b, k, j)

  claim if 0 <= i < j < sorted.size { row.is_pair(a, b, k, sorted.strip) }
}
