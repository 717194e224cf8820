// Shows that setting the dots aside loses no end or crossing.

part of loose

import ../vertices { has_crossings }

// Whether the list has the vertices for every end of a line, and every crossing.
pub spec fn has_firm_vertices(points: [Point], segments: [Segment]) -> Bool {
  has_crossings(points, segments) and every segment in segments {
    segment.start == segment.end or (points.has(segment.start) and points.has(segment.end))
  }
}

// Whether a point's cell holds no end of a line, and no crossing.
pub spec fn is_clear_of(segments: [Segment], point: Point) -> Bool {
  every i, segment in segments {
    (segment.start == segment.end or (point != segment.start and point != segment.end))
      and every j in i + 1..segments.size { cell.of_crossing(segment, segments[j]) != point }
  }
}

proof fn a_longer_list_has_the_firm_vertices(fewer: [Point], more: [Point], segments: [Segment]) {
  require has_firm_vertices(fewer, segments), every point in fewer { more.has(point) }

  claim has_firm_vertices(more, segments)
}
