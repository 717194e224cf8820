// What's proved about the cells that a segment reaches, which are what a network is built from.

part of proved

import ../core/cell
import ../core/loose

pub proof fn a_crossing_goes_to_its_cell(a: Segment, b: Segment) {
  claim if meeting(a, b) is some(:cross(p)) {
    cell.of_crossing(a, b) is some(center) and is_in_cell(center, p.x, p.y, p.denominator)
  } else {
    cell.of_crossing(a, b) is none
  }

  if meeting(a, b) is some(:cross(p))
      and contact(a, b) is :cross(share)
      and cell.of_crossing(a, b) is some(center) {
    a_cell_holds_both_fractions(a, center, share.along, share.whole, p)
  }
}

pub proof fn no_cell_is_missed(s: Segment, center: Point, x: Int, y: Int, d: Int) {
  require passes_through(s, x, y, d), is_in_cell(center, x, y, d)

  claim cell.reaches(rightward(s), center)

  a_point_is_reached(rightward(s), center, x, y, d)
}

pub proof fn a_cell_that_is_reached_holds_a_point(s: Segment, center: Point) {
  require cell.reaches(rightward(s), center)

  spec p = on_diagonal(rightward(s), center)

  claim passes_through(s, p.0, p.1, p.2) and is_in_cell(center, p.0, p.1, p.2)

  the_diagonal_is_crossed(rightward(s), center)
}

// Whether a segment is in a cell when it's `along / whole` of the way from its start to its end.
spec fn is_there_at(s: Segment, center: Point, along: Int, whole: Int) -> Bool {
  x = s.start.x * whole + (s.end.x - s.start.x) * along
  y = s.start.y * whole + (s.end.y - s.start.y) * along
  is_in_cell(center, x, y, whole)
}

pub proof fn cells_are_ordered_as_they_are_reached(
  s: Segment,
  a: Point,
  b: Point,
  sooner: Int,
  later: Int,
  whole: Int,
) {
  require a != b, sooner <= later, is_there_at(s, a, sooner, whole), is_there_at(s, b, later, whole)

  claim cell.is_earlier(s, a, b) and not cell.is_earlier(s, b, a)
}

// So no vertex can lie inside an edge: the route would have gone by way of it.
pub proof fn a_route_passes_over_no_vertex(s: Segment, edge: Segment, inside: Point) {
  require cell.reaches(rightward(s), edge.start), cell.reaches(rightward(s), edge.end)
  require cell.is_earlier(s, edge.start, edge.end), is_on(edge, inside), not is_end(edge, inside)

  claim cell.reaches(rightward(s), inside)
  claim cell.is_earlier(s, edge.start, inside) and cell.is_earlier(s, inside, edge.end)

  turn_is_between(rightward(s), edge, inside)
  columns_are_between(edge, inside)
}

// So a loose vertex that passes this test bends nothing, and one that fails it isn't in that edge.
pub proof fn a_loose_vertex_joins_only_an_edge_that_it_is_on(
  s: Segment,
  edge: Segment,
  vertex: Point,
) {
  require cell.is_earlier(s, edge.start, vertex), cell.is_earlier(s, vertex, edge.end)

  claim (loose.passing_of(edge, vertex) is :through) == is_on(edge, vertex)
}
