// Cuts the plane into strips that hold similar amounts of work, and says which segments are in
// each.
//
// A sample of the segments proposes narrow columns. Neighboring columns are then joined wherever
// the edge between them would cut too many segments, since each one that's cut is handled twice.

import parallel
import ./buckets { Buckets, batch_count }
import ./geometry { Segment, rightward }
import ./strip { Edge, Strip, whole_plane }

const samples_per_column = 16

pub type Plan { pub readonly strips: List<Strip>, members: Buckets<u32> }

// The first and last columns that a segment reaches.
data Reach { first: u32, last: u32 }

pub fn Plan.new(segments: [Segment], strip_size: Size) -> Plan {
  require strip_size > 0

  edges = propose_edges(segments, segments.size / strip_size)
  reaches = parallel.map(segments, segment => reach_of(rightward(segment), edges))
  (strips, strip_of_column) = join_columns(edges, count_ends(reaches, edges.size + 1))
  members = Buckets<u32>.fill(strips.size, segments.size, (id, edit lists) => {
    reach = reaches[id]
    for k in strip_of_column[reach.first]..=strip_of_column[reach.last] { lists[k].push(u32(id)) }
  })

  Plan { strips, members }
}

// The ids of the segments that reach into strip k.
pub fn Plan.ids_in(self, k: Int) -> List<u32> { @members.contents(k) }

// Returns rising edges, between which similar numbers of segments start.
fn propose_edges(segments: [Segment], column_count: Size) -> List<i32> {
  sample_size = column_count * samples_per_column
  var starts = List.filled_by(sample_size, k => {
    rightward(segments[Int(i128(k) * segments.size / sample_size)]).start.x
  })

  starts.sort()
  var edges = List<i32>()
  for k in 1..column_count { edges.push(starts[k * samples_per_column]) }
  edges.dedup()
  edges
}

inline fn reach_of(segment: Segment, edges: [i32]) -> Reach {
  first = edges.partition_point(edge => edge <= segment.start.x)
  is_cut = first < edges.size and edges[first] <= segment.end.x
  last = if is_cut { edges.partition_point(edge => edge <= segment.end.x) } else { first }
  Reach { first: u32(first), last: u32(last) }
}

// How many segments start in a column, and how many end in it.
data Ends { starting: Int = 0, ending: Int = 0 }

fn count_ends(reaches: [Reach], column_count: Int) -> List<Ends> {
  parallel.fold(
    reaches.size,
    batch_count,
    List.filled(column_count, Ends {}),
    (edit columns, id) => {
      columns[reaches[id].first].starting += 1
      columns[reaches[id].last].ending += 1
    },
    (edit columns, take more) => {
      for k, ends in more {
        columns[k].starting += ends.starting
        columns[k].ending += ends.ending
      }
    },
  )
}

// Returns the strips, and which one each column is in. An edge is kept only if it cuts no more
// segments than start in the strip on its left, so there are at most twice as many pieces as
// segments.
fn join_columns(edges: [i32], columns: [Ends]) -> (List<Strip>, List<Int>) {
  var strips = List<Strip>(), strip_of_column = List<Int>()
  var left: Edge = whole_plane.left, started = 0, cut = 0
  for k, column in columns {
    strip_of_column.push(strips.size)
    started += column.starting
    cut += column.starting - column.ending
    if edges.get(k) is some(edge) and started > 0 and cut <= started {
      strips.push(Strip { left, right: edge })
      (left, started) = (edge, 0)
    }
  }

  strips.push(Strip { left, right: whole_plane.right })
  (strips, strip_of_column)
}
