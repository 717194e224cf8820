// Keeps dots from bending lines. A dot is a segment that's a single point, and any other is a line.
// A vertex is loose if only dots make it, and firm otherwise.

import parallel
import ./geometry { Point, Segment }
import ./search
import ./vertices { find_vertices, in_order }

// Returns all of a drawing's vertices in order, and whether each is loose.
pub fn mark_vertices(segments: [Segment]) -> (List<Point>, List<Bool>) {
  require segments.size <= 1 << 32

  lines = parallel.filter(segments, segment => not is_dot(segment))
  firm = find_vertices(lines, search.find_pairs(lines))
  all = in_order(firm + segments.filter(is_dot).map(dot => dot.start))
  (all, mark_missing(all, firm))
}

inline fn is_dot(segment: Segment) -> Bool { segment.start == segment.end }

// Says of each point in `all` whether `part` lacks it. Both lists have to be in the same order.
fn mark_missing(all: [Point], part: [Point]) -> List<Bool> {
  var is_missing = List.filled(all.size, false), next = 0
  for at, point in all {
    if part.get(next) == point { next += 1 } else { is_missing[at] = true }
  }

  is_missing
}
