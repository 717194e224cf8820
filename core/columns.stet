// Narrow columns of the plane, in which similar numbers of segments start.

import ./geometry { Segment }
import ./strip { Edge, whole_plane }

const samples_per_column = 16
const cells_per_column = 32

// A column's number has to fit in a u16. A drawing that could fill more just gets fuller columns.
const most_columns = 1 << 15

// Most of the drawing's width is divided into equal cells, from `origin` on, and `guesses` has the
// column at the left of each. That's nearly always the column of the whole cell.
pub type Columns {
  pub readonly rights: List<Edge>,  // Each column's right edge.
  origin: i32,
  cell_bits: Int where 0 <= it <= 32,
  guesses: List<u16>,
} where guesses.size > 0
  claim @rights.last() == whole_plane.right and every right in @rights { right > whole_plane.left }
  claim every j in 0..@rights.size {
    every i in 0..j { @rights[i] < @rights[j] }
  }
  claim every cell, guess in @guesses {
    is_no_later(@rights, guess, cell, @origin + (cell << @cell_bits))
  }

spec fn is_no_later(rights: [Edge], guess: Int, cell: Int, x: Int) -> Bool {
  guess == 0 or (cell > 0 and 0 < guess <= rights.size and rights[guess - 1] <= x)
}

pub spec fn Columns.is_in(self, column: Int, x: Int) -> Bool {
  0 <= column < @rights.size and x < @rights[column] and (column == 0 or @rights[column - 1] <= x)
}

// Makes about as many columns as are wanted, and at least one.
pub fn Columns.new(segments: [Segment], wanted: Size) -> Columns {
  edges = propose_edges(segments, min(wanted, most_columns))
  var rights = edges.map(edge => Edge(edge))
  rights.push(whole_plane.right)

  // The first cell starts in the first column, so that it can stand for all that's left of it.
  origin = (edges.first() else 0) - 1
  width = Int(edges.last() else 0) - origin
  cell_bits = (width / (rights.size * cells_per_column)).bit_width()
  var guesses = List.filled((width >> cell_bits) + 2, u16(0)), column: u16 = 0
  for cell in 1..guesses.size {
    invariant every k, guess in guesses { is_no_later(rights, guess, k, origin + (k << cell_bits)) }

    while rights[column] <= min(origin + (cell << cell_bits), i32.max_value()) { column += 1 }
    guesses[cell] = column
  }

  Columns { rights, origin, cell_bits, guesses }
}

pub inline fn Columns.holding(self, x: i32) -> u16 {
  claim @is_in(result, x)

  guess = @guesses[((Int(x) - @origin) >> @cell_bits).clamp(0, @guesses.size - 1)]
  next = guess + u16(x >= @rights[guess])
  if x < @rights[next] { return next }

  u16(@rights.partition_point(right => right <= x))
}

fn propose_edges(segments: [Segment], column_count: Size) -> List<i32> {
  claim every edge in result { edge > whole_plane.left }
  claim every j in 0..result.size {
    every i in 0..j { result[i] < result[j] }
  }

  sample_size = column_count * samples_per_column
  var starts = List.filled_by(sample_size, k => {
    segment = segments[k * segments.size / sample_size]
    min(segment.start.x, segment.end.x)
  })

  starts.sort()
  var edges = List<i32>()
  for k in 1..column_count {
    start = starts[k * samples_per_column]
    first = starts.partition_point(x => x < start)
    before = starts.get(first - 1) else continue

    // Pairs that meet on an edge are slow to settle, so it steps aside from an x that many share.
    is_shared = starts[first + 1] == start
    edge = if is_shared { i32(start - (Int(start) - before) / 2) } else { start }
    if edge > (edges.last() else i32.min_value()) { edges.push(edge) }
  }

  edges
}
