// Cuts the plane into strips that hold similar amounts of work, and says which segments are in
// each.
//
// A sample of the segments proposes narrow columns. Neighboring columns are then joined wherever
// the edge between them would cut too many segments, since each one that's cut is handled twice.

import parallel
import ./batch { Batch }
import ./columns { Columns }
import ./geometry { Segment }
import ./strip { Edge, Strip, tile, whole_plane }

pub type Plan {
  pub readonly strips: List<Strip>,
  first_columns: List<Int>,  // Strip k is made of columns `first_columns[k]..first_columns[k + 1]`.
  starting: List<Batch<u32>>,  // The ids of the segments that start in each column.
  entering: List<Batch<u32>>,  // The ids of those that come into each strip from its left.
}
  claim tile(@strips, whole_plane.left, whole_plane.right)

const least_batch_size = 1 << 15
const most_batches = 256

pub fn Plan.new(segments: [Segment], strip_size: Size) -> Plan {
  require strip_size > 0

  columns = Columns(segments, segments.size / strip_size)
  batch_size = max(segments.size.ceil_div(most_batches), least_batch_size)
  surveys = parallel.filled_by(segments.size.ceil_div(batch_size), k => {
    Survey.of(segments.chunk_up_to(k, batch_size), k * batch_size, columns)
  })

  (strips, first_columns) = join_columns(columns, surveys)
  var strip_of_column = List<u16>()
  for k in 0..strips.size { strip_of_column.grow_to(first_columns[k + 1], u16(k)) }
  entering =
    parallel.map(surveys, survey => entering_batch(survey.cut, strip_of_column, strips.size))
  var starting = List<Batch<u32>>()
  for survey in take surveys { starting.push(take survey.starting) }
  Plan { strips, first_columns, starting, entering }
}

// The ids of the segments that reach into strip k, in no particular order.
pub fn Plan.ids_in(self, k: Int) -> List<u32> {
  var ids = batch.collect(@entering, k)
  for column in @first_columns[k]..@first_columns[k + 1] {
    ids.append(batch.collect(@starting, column))
  }

  ids
}

// A segment that reaches from one column to a later one.
data Reach { id: u32, first: u16, last: u16 }

// Which column each of some segments starts in, and which of them an edge cuts. `changes` says how
// many more are cut by each column's right edge than by its left.
data Survey { starting: Batch<u32>, cut: List<Reach>, changes: List<i32> }

simd fn Survey.of(segments: [Segment], first_id: Int, columns: Columns) -> Survey {
  var firsts = List.filled(segments.size, u16(0))
  var cut_places = List.filled(segments.size, u32(0)), cut_count = 0
  for at, segment in segments {
    first = columns.holding(min(segment.start.x, segment.end.x))
    firsts[at] = first
    cut_places[cut_count] = u32(at)
    cut_count += Int(max(segment.start.x, segment.end.x) >= columns.rights[first])
  }

  var changes = List.filled(columns.rights.size, i32(0))
  cut = cut_places[..cut_count].map(at => {
    last = columns.holding(max(segments[at].start.x, segments[at].end.x))
    changes[firsts[at]] += 1
    changes[last] -= 1
    Reach { id: u32(first_id + at), first: firsts[at], last }
  })

  ids = List.filled_by(segments.size, at => u32(first_id + at))
  Survey { starting: Batch.of(ids, firsts, columns.rights.size), cut, changes }
}

// Returns the strips, and each one's first column. An edge is kept only if it cuts no more
// segments than start in the strip on its left, so there are at most twice as many pieces as
// segments.
fn join_columns(columns: Columns, surveys: [Survey]) -> (List<Strip>, List<Int>) {
  claim tile(result.0, whole_plane.left, whole_plane.right)

  var starts = List.filled(columns.rights.size, 0), changes = List.filled(columns.rights.size, 0)
  for survey in surveys {
    for k, change in survey.changes {
      starts[k] += survey.starting.bucket(k).size
      changes[k] += change
    }
  }

  var strips = List<Strip>(), first_columns: List<Int> = [0]
  var left: Edge = whole_plane.left, started = 0, cut = 0
  for k, right in columns.rights {
    invariant tile(strips, whole_plane.left, left)
    invariant if k < columns.rights.size {
      left < columns.rights[k]
    } else {
      left == whole_plane.right
    }

    started += starts[k]
    cut += changes[k]
    if right == whole_plane.right or (started > 0 and cut <= started) {
      strips.push(Strip { left, right })
      first_columns.push(k + 1)
      (left, started) = (right, 0)
    }
  }

  (strips, first_columns)
}

fn entering_batch(cut: [Reach], strip_of_column: [u16], strip_count: Size) -> Batch<u32> {
  var ids = List<u32>(), strips = List<u16>()
  for reach in cut {
    for k in strip_of_column[reach.first] + 1..=strip_of_column[reach.last] {
      ids.push(reach.id)
      strips.push(u16(k))
    }
  }

  Batch.of(ids, strips, strip_count)
}
