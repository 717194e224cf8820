// Keeps dots from bending lines. A dot is a segment that's a single point, and any other is a line.
// A vertex is loose if only dots make it, and firm otherwise.

part proofs/loose

import parallel
import ./cell
import ./geometry { Point, Segment, cross_product, rightward, step }
import ./groups { Groups }
import ./routes { find_visits, sort_route }
import ./search { Tuning }
import ./vertices { find_vertices, in_order }

// Returns all of a drawing's vertices in order, and whether each is loose.
pub fn mark_vertices(segments: [Segment]) -> (List<Point>, List<Bool>) {
  require segments.size <= 1 << 32

  claim are_in_order(result.0) and has_firm(result.0, segments)
  claim every segment in segments { result.0.has(segment.start) }
  claim result.1.size == result.0.size and every at, point in result.0 {
    if result.1[at] { is_clear_of(segments, point) }
  }

  firm = firm_vertices(segments)
  all = with_dots(firm, segments)
  proof more_have_firm(firm, all, segments)
  (all, mark_missing(all, firm))
}

fn firm_vertices(segments: [Segment]) -> List<Point> {
  require segments.size <= 1 << 32

  claim are_in_order(result) and has_firm(result, segments)

  lines = parallel.filter(segments, segment => not is_dot(segment))
  firm = find_vertices(lines)
  firm
}

fn with_dots(firm: [Point], segments: [Segment]) -> List<Point> {
  claim are_in_order(result) and every point in firm { result.has(point) }
  claim every segment in segments {
    if is_dot(segment) { result.has(segment.start) }
  }

  in_order(firm + segments.filter(is_dot).map(dot => dot.start))
}

inline fn is_dot(segment: Segment) -> Bool { segment.start == segment.end }

// Says of each point in `all` whether `part` lacks it.
fn mark_missing(all: [Point], part: [Point]) -> List<Bool> {
  proved require are_in_order(all), are_in_order(part), every point in part { all.has(point) }

  claim result.size == all.size and every at, point in all { result[at] == not part.has(point) }

  var is_missing = List.filled(all.size, false), next = 0
  for at, point in all {
    invariant 0 <= next <= part.size and is_missing.size == all.size
    invariant every k, each in part { (k < next) == (at > 0 and each <= all[at - 1]) }
    invariant every k, each in all { is_missing[k] == (k < at and not part.has(each)) }

    if part.get(next) == point { next += 1 } else { is_missing[at] = true }
  }

  is_missing
}

// Returns a group for each segment, with its route. The firm vertices alone give a line its shape.
// No vertex may lie inside an edge, so the loose ones that are exactly on that shape then join it.
//
// It would be simpler to find every cell that a line reaches and drop the loose ones, but where
// many lines pass many dots, that takes the one times the other.
pub inline fn find_loose_routes(
  segments: [Segment],
  points: [Point],
  is_loose: [Bool],
  tuning: Tuning = Tuning {},
) -> Groups<Int> {
  shapes = find_visits(segments, points, tuning, k => not is_loose[k], (_, _) => 0)

  // Shapes don't cross between vertices, so they're in the same order as their stairs.
  on_shapes = find_visits(
    segments,
    points,
    tuning,
    k => is_loose[k],
    (piece, point) => {
      if not cell.reaches(piece.segment, point) or is_dot(piece.segment) { return 0 }
      side_of(step_beside(segments[piece.id], shapes.group(piece.id), points, point), point)
    },
  )

  shapes.joined(on_shapes, 0, (id, edit route) => sort_route(segments[id], points, edit route))
}

// Returns the step of a line's shape that passes a loose vertex whose cell the line reaches. There
// is one, since both of its ends are firm.
fn step_beside(line: Segment, shape: [Int], points: [Point], vertex: Point) -> Segment {
  next = shape.partition_point(k => cell.is_earlier(line, points[k], vertex))
  Segment { start: points[shape[next - 1]], end: points[shape[next]] }
}

// Returns 1 if a point is above the line through a segment, -1 if it's below, and 0 if it's on it.
pub fn side_of(segment: Segment, point: Point) -> Int {
  Segment { start, end } = rightward(segment)
  Int(cross_product(step(start, end), step(start, point)).sign())
}
