// The algebra behind what's proved about cells.

part of proved

import ../exact { ExactPoint }
import ../terms { points_right }

proof fn a_cell_holds_both_fractions(
  s: Segment,
  center: Point,
  along: Int,
  whole: Int,
  p: ExactPoint,
) {
  require is_there_at(s, center, along, whole), p.is_along(s, along, whole)

  claim is_in_cell(center, p.x, p.y, p.denominator)

  spec d = p.denominator
  within_half(
    (s.start.x - center.x) * whole + (s.end.x - s.start.x) * along,
    whole,
    p.x - center.x * d,
    d,
  )
  within_half(
    (s.start.y - center.y) * whole + (s.end.y - s.start.y) * along,
    whole,
    p.y - center.y * d,
    d,
  )
}

// The fractions are m / c and n / d.
proof fn within_half(m: Int, c: Int, n: Int, d: Int) {
  require c > 0, d > 0, m * d == n * c, -c <= 2 * m < c

  claim -d <= 2 * n < d
}

proof fn a_point_is_reached(s: Segment, center: Point, x: Int, y: Int, d: Int) {
  require points_right(s), passes_through(s, x, y, d), is_in_cell(center, x, y, d)

  claim cell.reaches(s, center)

  spec (dx, dy) = (s.end.x - s.start.x, s.end.y - s.start.y)
  spec (u, v) = (2 * (x - center.x * d), 2 * (y - center.y * d))
  if dx > 0 {
    lift_is_small(2 * turn(s, center.x, center.y, 1), dx, dy, u, v, d)
  }
}

// The line has a point that's (u, v) / 2d from the cell's center.
proof fn lift_is_small(lift: Int, dx: Int, dy: Int, u: Int, v: Int, d: Int) {
  require dx > 0, -d <= u < d, -d <= v < d, lift * d == dy * u - dx * v

  spec breadth = dx + max(dy, -dy)

  claim -max(breadth, 1) < lift < breadth + Int(dy <= 0)
}

// Where a segment that points right passes the diagonal of a cell that lies across its way.
spec fn on_diagonal(s: Segment, center: Point) -> (Int, Int, Int) {
  (dx, dy) = (s.end.x - s.start.x, s.end.y - s.start.y)
  along = center.x - s.start.x + max(center.y - s.start.y, s.start.y - center.y)
  whole = max(dx + max(dy, -dy), 1)
  (s.start.x * whole + dx * along, s.start.y * whole + dy * along, whole)
}

proof fn the_diagonal_is_crossed(s: Segment, center: Point) {
  require points_right(s), cell.reaches(s, center)

  spec p = on_diagonal(s, center)

  claim passes_through(s, p.0, p.1, p.2) and is_in_cell(center, p.0, p.1, p.2)

  spec (x, y, d) = p
  spec t = turn(s, center.x, center.y, 1)
  prove y - center.y * d == -t
  prove x - center.x * d == if s.end.y > s.start.y { t } else { -t }
  a_share_is_on(s, center.x - s.start.x + max(center.y - s.start.y, s.start.y - center.y), d)
}

proof fn a_share_is_on(s: Segment, along: Int, whole: Int) {
  require 0 <= along <= whole, whole > 0

  spec (dx, dy) = (s.end.x - s.start.x, s.end.y - s.start.y)

  claim passes_through(s, s.start.x * whole + dx * along, s.start.y * whole + dy * along, whole)
}

// A point on an edge is no further to either side of a line than the edge's ends are.
proof fn turn_is_between(s: Segment, edge: Segment, p: Point) {
  require is_on(edge, p)

  spec (a, b) = (edge.start, edge.end)
  spec part = turn(s, p.x, p.y, 1) - turn(s, a.x, a.y, 1)
  spec all = turn(s, b.x, b.y, 1) - turn(s, a.x, a.y, 1)

  claim is_within(part, all)

  if a.x != b.x {
    in_proportion(part, all, p.x - a.x, b.x - a.x)
  } else if a.y != b.y {
    in_proportion(part, all, p.y - a.y, b.y - a.y)  // On a vertical edge, it's y that decides.
  }
}

proof fn columns_are_between(edge: Segment, p: Point) {
  require is_on(edge, p), not is_end(edge, p)

  claim (p.x == edge.start.x) == (p.x == edge.end.x)
}
