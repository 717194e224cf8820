// Divides the plane into strips that hold similar amounts of work, and says which segments are in
// each.
//
// A sample of the segments proposes narrow columns. Neighboring columns are then joined wherever
// too many segments would straddle the boundary between them, since each of those is handled twice.

part proofs/plan

import parallel
import ./batch { Batch }
import ./columns { Columns }
import ./geometry { Segment }
import ./strip { Boundary, Strip, tile, whole_plane }

pub type Plan {
  pub readonly strips: List<Strip>,
  first_columns: List<Int>,  // Strip k is made of columns `first_columns[k]..first_columns[k + 1]`.
  starting: List<Batch<u32>>,  // The ids of the segments that start in each column.
  entering: List<Batch<u32>>,  // The ids of those that come into each strip from its left.
}
  claim tile(@strips, whole_plane.left, whole_plane.right)

// Whether a segment is given to each strip that it reaches.
pub spec fn Plan.hands_out(self, s: Segment, id: Int) -> Bool {
  opaque

  every k, strip in @strips {
    if left_of(s) < strip.right and right_of(s) >= strip.left { @gives(k, id) }
  }
}

pub spec fn Plan.gives(self, k: Int, id: Int) -> Bool {
  opaque

  0 <= id < 1 << 32
    and 0 <= k < @first_columns.size - 1
    and ((any each in @entering { each.holds(k, u32(id)) })
      or any column in @first_columns[k]..@first_columns[k + 1] {
        any each in @starting { each.holds(column, u32(id)) }
      })
}

const least_batch_size = 1 << 15
const most_batches = 256

pub fn Plan.new(segments: [Segment], strip_size: Size) -> Plan {
  require strip_size > 0

  claim every id, segment in segments { result.hands_out(segment, id) }

  columns = Columns(segments, segments.size / strip_size)
  batch_size = max(segments.size.ceil_div(most_batches), least_batch_size)
  surveys = parallel.filled_by(segments.size.ceil_div(batch_size), k => {
    Survey.of(segments.chunk_up_to(k, batch_size), k * batch_size, columns)
  })

  prove every id, segment in segments {
    any survey in surveys { survey.knows(columns, segment, id) }
  } by {
    prove surveys[id / batch_size].knows(
      columns,
      segment,
      id / batch_size * batch_size + id % batch_size,
    )
  }

  Plan.of(columns, surveys)
}

fn Plan.of(columns: Columns, take surveys: List<Survey>) -> Plan {
  claim every survey in old surveys {
    every s: Segment {
      every id: u32 {
        if survey.knows(columns, s, id) { result.hands_out(s, id) }
      }
    }
  }

  (strips, first_columns) = join_columns(columns, surveys)
  var strip_of_column = List<u16>()
  for k in 0..strips.size {
    invariant strip_of_column.size == first_columns[k]
      and are_strips_of(strip_of_column, first_columns)

    strip_of_column.grow_to(first_columns[k + 1], u16(k))
  }

  entering =
    parallel.map(surveys, survey => entering_batch(survey.straddling, strip_of_column, strips.size))
  var starting = List<Batch<u32>>()
  for at, survey in take surveys {
    invariant starting.size == at
      and every i in 0..at { identical(starting[i], (old surveys)[i].starting) }

    starting.push(take survey.starting)
  }

  plan = Plan { strips, first_columns, starting, entering }
  prove every at, survey in old surveys {
    every s: Segment {
      every id: u32 {
        if survey.knows(columns, s, id) { plan.hands_out(s, id) }
      }
    }
  } by {
    a_known_segment_is_handed_out(plan, columns, strip_of_column, survey, at, s, id)
  }

  plan
}

// The ids of the segments that reach into strip k, in no particular order.
pub fn Plan.ids_in(self, k: Int) -> List<u32> {
  claim every id: u32 {
    if @gives(k, id) { result.has(id) }
  }

  var ids = batch.collect(@entering, k)
  for column in @first_columns[k]..@first_columns[k + 1] {
    ids.append(batch.collect(@starting, column))
  }

  ids
}

// A segment that reaches from one column to a later one.
data Reach { id: u32, first: u16, last: u16 }

// Which column each of some segments starts in, and which of them straddle a boundary. `changes`
// says how many more straddle each column's right boundary than its left.
data Survey { starting: Batch<u32>, straddling: List<Reach>, changes: List<i32> }

simd fn Survey.of(segments: [Segment], first_id: Int, columns: Columns) -> Survey {
  claim every at, segment in segments { result.knows(columns, segment, first_id + at) }

  var firsts = List.filled(segments.size, u16(0))
  var straddling_places = List.filled(segments.size, u32(0)), straddling_count = 0
  for at, segment in segments {
    invariant every i in 0..at {
      columns.is_in(firsts[i], right_of(segments[i]))
        or any j in 0..straddling_count { straddling_places[j] == i }
    }

    first = columns.holding(min(segment.start.x, segment.end.x))
    firsts[at] = first
    straddling_places[straddling_count] = u32(at)
    straddling_count += Int(max(segment.start.x, segment.end.x) >= columns.rights[first])
  }

  straddling = straddling_places[..straddling_count].map(at => {
    last = columns.holding(max(segments[at].start.x, segments[at].end.x))
    Reach { id: u32(first_id + at), first: firsts[at], last }
  })

  var changes = List.filled(columns.rights.size, i32(0))
  for reach in straddling {
    changes[reach.first] += 1
    changes[reach.last] -= 1
  }

  ids = List.filled_by(segments.size, at => u32(first_id + at))
  Survey { starting: Batch.of(ids, firsts, columns.rights.size), straddling, changes }
}

// Returns the strips, and each one's first column. A boundary is kept only if no more segments
// straddle it than start in the strip on its left, so there are at most twice as many pieces as
// segments.
fn join_columns(columns: Columns, surveys: [Survey]) -> (List<Strip>, List<Int>) {
  claim tile(result.0, whole_plane.left, whole_plane.right)
  claim are_joined(result.0, result.1, columns) and result.1.last() == columns.rights.size

  var starts = List.filled(columns.rights.size, 0), changes = List.filled(columns.rights.size, 0)
  for survey in surveys {
    for k, change in survey.changes {
      starts[k] += survey.starting.bucket(k).size
      changes[k] += change
    }
  }

  var strips = List<Strip>(), first_columns: List<Int> = [0]
  var left: Boundary = whole_plane.left, started = 0, straddling = 0
  for k, right in columns.rights {
    invariant tile(strips, whole_plane.left, left) and are_joined(strips, first_columns, columns)
    invariant first_columns[strips.size] <= k
      and (k < columns.rights.size or first_columns[strips.size] == k)

    started += starts[k]
    straddling += changes[k]
    if right == whole_plane.right or (started > 0 and straddling <= started) {
      strips.push(Strip { left, right })
      first_columns.push(k + 1)
      (left, started) = (right, 0)
    }
  }

  (strips, first_columns)
}

fn entering_batch(straddling: [Reach], strip_of_column: [u16], strip_count: Size) -> Batch<u32> {
  claim every reach in straddling {
    every k in 0..1 << 16 {
      if reach.enters(strip_of_column, k) { result.holds(k, reach.id) }
    }
  }

  var ids = List<u32>(), strips = List<u16>()
  for at, reach in straddling {
    invariant ids.size == strips.size and every i in 0..at {
      straddling[i].is_entered(strip_of_column, ids, strips, 1 << 16)
    }

    for k in Int(strip_of_column[reach.first]) + 1..Int(strip_of_column[reach.last]) + 1 {
      ids.push(reach.id)
      strips.push(u16(k))
    }
  }

  Batch.of(ids, strips, strip_count)
}
