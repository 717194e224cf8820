// Keeps dots from bending lines. A dot is a segment that's a single point, and any other is a line.
// A vertex is loose if only dots make it, and firm otherwise.

part proofs/loose

import parallel
import ./cell
import ./geometry { Point, Segment, cross_product, rightward, step }
import ./groups { Groups }
import ./piece { Piece }
import ./routes { Router, sort_route }
import ./search { Tuning }
import ./vertices { are_in_order, find_vertices, sorted_without_repeats }

// All of a drawing's vertices in order, and whether each is loose.
pub data MarkedVertices { points: List<Point>, is_loose: List<Bool> }

pub fn mark_vertices(segments: [Segment]) -> MarkedVertices {
  require segments.size <= 1 << 32

  claim are_in_order(result.points) and has_firm_vertices(result.points, segments)
  claim every segment in segments { result.points.has(segment.start) }
  claim result.is_loose.size == result.points.size and every at, point in result.points {
    if result.is_loose[at] { is_clear_of(segments, point) }
  }

  firm = firm_vertices(segments)
  all = with_dots(firm, segments)
  proof a_longer_list_has_the_firm_vertices(firm, all, segments)
  MarkedVertices { is_loose: mark_missing(all, firm), points: all }
}

fn firm_vertices(segments: [Segment]) -> List<Point> {
  require segments.size <= 1 << 32

  claim are_in_order(result) and has_firm_vertices(result, segments)

  lines = parallel.filter(segments, segment => not is_dot(segment))
  find_vertices(lines)
}

fn with_dots(firm: [Point], segments: [Segment]) -> List<Point> {
  claim are_in_order(result) and every point in firm { result.has(point) }
  claim every segment in segments {
    if is_dot(segment) { result.has(segment.start) }
  }

  sorted_without_repeats(firm + segments.filter(is_dot).map(dot => dot.start))
}

inline fn is_dot(segment: Segment) -> Bool { segment.start == segment.end }

// Says of each point in `all` whether `part` lacks it.
fn mark_missing(all: [Point], part: [Point]) -> List<Bool> {
  proved require are_in_order(all), are_in_order(part), every point in part { all.has(point) }

  claim result.size == all.size and every at, point in all { result[at] == not part.has(point) }

  var is_missing = List.filled(all.size, false), next = 0
  for at, point in all {
    invariant 0 <= next <= part.size and is_missing.size == all.size
    invariant every k, each in part { (k < next) == (at > 0 and each <= all[at - 1]) }
    invariant every k, each in all { is_missing[k] == (k < at and not part.has(each)) }

    if part.get(next) == point { next += 1 } else { is_missing[at] = true }
  }

  is_missing
}

// Returns a group for each segment, with its route. The firm vertices alone give a line its shape.
// No vertex may lie inside an edge, so the loose ones that are exactly on that shape then join it.
//
// It would be simpler to find every cell that a line reaches and drop the loose ones, but where
// many lines pass many dots, that takes the one times the other.
pub inline fn find_loose_routes(
  segments: [Segment],
  marked: MarkedVertices,
  tuning: Tuning = Tuning {},
) -> Groups<Int> {
  MarkedVertices { points, is_loose } = marked
  shapes = FirmRouter { is_loose }.routes(segments, points, tuning)
  on_shapes = LooseRouter { segments, points, is_loose, shapes }.routes(segments, points, tuning)
  shapes.joined(on_shapes, 0, (id, edit route) => sort_route(segments[id], points, edit route))
}

// Finds each line's shape, which is its route among the firm vertices.
data FirmRouter { is_loose: [Bool] }

FirmRouter is Router {
  fn wants(self, number: Int) -> Bool { not @is_loose[number] }
}

// Finds the loose vertices that are exactly on each line's shape, and each loose dot's own. Shapes
// don't cross between vertices, so they're in the same order as their stairs, as bisection needs.
data LooseRouter {
  segments: [Segment],
  points: [Point],
  is_loose: [Bool],
  shapes: read Groups<Int>,
}

LooseRouter is Router {
  fn wants(self, number: Int) -> Bool { @is_loose[number] }

  fn reaches(self, piece: Piece, vertex: Point) -> Bool { @passing(piece, vertex) == :through }

  fn passes_below(self, piece: Piece, vertex: Point) -> Bool {
    cell.passes_below(piece.segment, vertex) or @passing(piece, vertex) == :below
  }

  fn passes_above(self, piece: Piece, vertex: Point) -> Bool {
    cell.passes_above(piece.segment, vertex) or @passing(piece, vertex) == :above
  }
}

// Returns how a piece's shape passes a loose vertex, or none if the piece doesn't reach its cell.
inline fn LooseRouter.passing(self, piece: Piece, vertex: Point) -> Passing? {
  if not cell.reaches(piece.segment, vertex) { return none }
  if is_dot(piece.segment) { return :through }
  passing_of(@step_beside(piece.id, vertex), vertex)
}

// Returns the step of a line's shape that passes a loose vertex whose cell the line reaches. There
// is one, since both of its ends are firm.
fn LooseRouter.step_beside(self, id: u32, vertex: Point) -> Segment {
  (line, shape) = (@segments[id], @shapes.group(id))
  next = shape.partition_point(k => cell.is_earlier(line, @points[k], vertex))
  Segment { start: @points[shape[next - 1]], end: @points[shape[next]] }
}

// How the line through a segment passes a point. A vertical one is below the points on its left.
pub type Passing = below | through | above

pub fn passing_of(segment: Segment, point: Point) -> Passing {
  Segment { start, end } = rightward(segment)
  lift = cross_product(step(start, end), step(start, point))
  if lift > 0 { :below } else if lift < 0 { :above } else { :through }
}
