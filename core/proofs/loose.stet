// Shows that setting the dots aside loses no end or crossing.

part of loose

import ../vertices { has_crossing }

pub spec fn are_in_order(points: [Point]) -> Bool {
  every at in 1..points.size { points[at - 1] < points[at] }
}

// Whether the list has the vertices for every end of a line, and every crossing.
pub spec fn has_firm(points: [Point], segments: [Segment]) -> Bool {
  every i, segment in segments {
    (segment.start == segment.end or (points.has(segment.start) and points.has(segment.end)))
      and every j in i + 1..segments.size { has_crossing(points, segment, segments[j]) }
  }
}

// Whether a point's cell holds no end of a line, and no crossing.
pub spec fn is_clear_of(segments: [Segment], point: Point) -> Bool {
  every i, segment in segments {
    (segment.start == segment.end or (point != segment.start and point != segment.end))
      and every j in i + 1..segments.size { cell.of_crossing(segment, segments[j]) != point }
  }
}

proof fn more_have_firm(fewer: [Point], more: [Point], segments: [Segment]) {
  require has_firm(fewer, segments), every point in fewer { more.has(point) }

  claim has_firm(more, segments)
}
