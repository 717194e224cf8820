// Narrow columns of the plane, in which similar numbers of segments start.

import ./geometry { Segment }
import ./strip { Boundary, whole_plane }

const samples_per_column = 16
const slots_per_column = 32

// A column's number has to fit in a u16. A drawing that could fill more just gets fuller columns.
const most_columns = 1 << 15

// Most of the drawing's width is divided into equal slots, from `origin` on, and `guesses` has the
// column at the left of each. That's nearly always the column of the whole slot.
pub type Columns {
  pub readonly rights: List<Boundary>,  // Each column's right boundary.
  origin: i32,
  slot_bits: Int where 0 <= it <= 32,
  guesses: List<u16>,
} where guesses.size > 0
  claim @rights.last() == whole_plane.right and every right in @rights { right > whole_plane.left }
  claim every j in 0..@rights.size {
    every i in 0..j { @rights[i] < @rights[j] }
  }
  claim every slot, guess in @guesses {
    is_no_later(@rights, guess, slot, @origin + (slot << @slot_bits))
  }

spec fn is_no_later(rights: [Boundary], guess: Int, slot: Int, x: Int) -> Bool {
  guess == 0 or (slot > 0 and 0 < guess <= rights.size and rights[guess - 1] <= x)
}

pub spec fn Columns.is_in(self, column: Int, x: Int) -> Bool {
  0 <= column < @rights.size and x < @rights[column] and (column == 0 or @rights[column - 1] <= x)
}

// Makes about as many columns as are wanted, and at least one.
pub fn Columns.new(segments: [Segment], wanted: Size) -> Columns {
  boundaries = propose_boundaries(segments, min(wanted, most_columns))
  var rights = boundaries.map(boundary => Boundary(boundary))
  rights.push(whole_plane.right)

  // The first slot starts in the first column, so that it can stand for all that's left of it.
  origin = (boundaries.first() else 0) - 1
  width = Int(boundaries.last() else 0) - origin
  slot_bits = (width / (rights.size * slots_per_column)).bit_width()
  var guesses = List.filled((width >> slot_bits) + 2, u16(0)), column: u16 = 0
  for slot in 1..guesses.size {
    invariant every k, guess in guesses { is_no_later(rights, guess, k, origin + (k << slot_bits)) }

    while rights[column] <= min(origin + (slot << slot_bits), i32.max_value()) { column += 1 }
    guesses[slot] = column
  }

  Columns { rights, origin, slot_bits, guesses }
}

pub inline fn Columns.holding(self, x: i32) -> u16 {
  claim @is_in(result, x)

  guess = @guesses[((Int(x) - @origin) >> @slot_bits).clamp(0, @guesses.size - 1)]
  next = guess + u16(x >= @rights[guess])
  if x < @rights[next] { return next }

  u16(@rights.partition_point(right => right <= x))
}

fn propose_boundaries(segments: [Segment], column_count: Size) -> List<i32> {
  claim every boundary in result { boundary > whole_plane.left }
  claim every j in 0..result.size {
    every i in 0..j { result[i] < result[j] }
  }

  sample_size = column_count * samples_per_column
  var starts = List.filled_by(sample_size, k => {
    segment = segments[k * segments.size / sample_size]
    min(segment.start.x, segment.end.x)
  })

  starts.sort()
  var boundaries = List<i32>()
  for k in 1..column_count {
    start = starts[k * samples_per_column]
    first = starts.partition_point(x => x < start)
    before = starts.get(first - 1) else continue

    // Pairs that meet on a boundary are slow to settle, so it steps aside from an x that many
    // share.
    is_shared = starts[first + 1] == start
    boundary = if is_shared { i32(start - (Int(start) - before) / 2) } else { start }
    if boundary > (boundaries.last() else i32.min_value()) { boundaries.push(boundary) }
  }

  boundaries
}
