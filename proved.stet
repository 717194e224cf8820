// What's proved about two segments, about which strip owns them, and about the cells that they
// reach. Arithmetic here is exact.

part core/proofs/cells

import ./crossings { Intersection, meeting }
import ./core/cell
import ./core/exact
import ./core/geometry { Point, Segment, contact, rightward }
import ./core/loose
import ./core/plan { Plan }
import ./core/strip { Boundary, Strip, tile, whole_plane }
import ./core/terms { across, is_end, is_in_cell, is_on, passes_through, turn }

// Whether b's ends are strictly on opposite sides of a's line.
spec fn separates(a: Segment, b: Segment) -> Bool {
  first = turn(a, b.start.x, b.start.y, 1)
  second = turn(a, b.end.x, b.end.y, 1)
  first < 0 < second or second < 0 < first
}

pub proof fn crossings_are_exact(a: Segment, b: Segment) {
  claim (meeting(a, b) is some(:cross(_))) == (separates(a, b) and separates(b, a))
}

pub proof fn a_crossing_is_on_both_in_lowest_terms(a: Segment, b: Segment) {
  claim if meeting(a, b) is some(:cross(p)) { p.is_on(a) and p.is_on(b) and p.is_reduced() }

  // So the claims about cut points apply to it.
  claim if meeting(a, b) is some(:cross(p)) { p.could_cut(a) and p.could_cut(b) }

  if meeting(a, b) is some(:cross(p)) { exact.a_crossing_is_on_both(a, b, p) }
}

pub proof fn a_touch_is_an_end_on_both(a: Segment, b: Segment) {
  claim if meeting(a, b) is some(:touch(p)) {
    is_on(a, p) and is_on(b, p) and (is_end(a, p) or is_end(b, p))
  }

  ends_on_other(a, b)
  ends_on_other(b, a)
}

pub proof fn an_overlap_is_on_both(a: Segment, b: Segment) {
  claim if meeting(a, b) is some(:overlap(s)) {
    s.start != s.end
      and is_on(a, s.start)
      and is_on(b, s.start)
      and is_on(a, s.end)
      and is_on(b, s.end)
  }

  ends_on_other(a, b)
  ends_on_other(b, a)
}

// The point (x / d, y / d) may be any fraction.
pub proof fn no_shared_point_is_missed(a: Segment, b: Segment, x: Int, y: Int, d: Int) {
  require passes_through(a, x, y, d), passes_through(b, x, y, d)

  claim meeting(a, b) is not none

  if across(a.start, a.end, b) != 0 {
    lines_meet_within(a, b, x, y, d)
    lines_meet_within(b, a, x, y, d)
  } else {
    parallels_are_in_line(a, b, x, y, d)
    parallels_are_in_line(b, a, x, y, d)
    ends_interleave(rightward(a), rightward(b), x, y, d)
    ends_interleave(rightward(b), rightward(a), x, y, d)
  }
}

// So an overlap isn't taken for a touch, and it's reported in full.
pub proof fn no_shared_end_is_missed(a: Segment, b: Segment, p: Point) {
  require is_end(a, p) or is_end(b, p), is_on(a, p), is_on(b, p)

  claim match meeting(a, b) {
    none | some(:cross(_)) => false
    some(:touch(point)) => p == point
    some(:overlap(stretch)) => is_end(stretch, p)
  }

  if contact(a, b) is :touch(point) {
    a_touch_is_an_end_on_both(a, b)
    lines_meet_once(a, b, p, point)
  }

  ends_on_other(a, b)
  ends_on_other(b, a)
}

// This says what it means for an entry in the list to be true of its segments.
pub proof fn what_is_listed_is_on_both(each: Intersection, segments: [Segment]) {
  require each.first < each.second < segments.size, each.is_true_of(segments)

  spec (a, b) = (segments[each.first], segments[each.second])

  claim match each.meeting {
    :cross(p) => p.is_on(a) and p.is_on(b) and meeting(a, b) is some(:cross(_))
    :touch(p) => is_on(a, p) and is_on(b, p) and (is_end(a, p) or is_end(b, p))
    :overlap(_) => meeting(a, b) == each.meeting
  }

  if each.meeting is :cross(p) { exact.a_crossing_is_on_both(a, b, p) }
  a_touch_is_an_end_on_both(a, b)
}

pub proof fn the_plane_owns_every_pair_that_meets(a: Segment, b: Segment) {
  claim whole_plane.owns(a, b) == (meeting(a, b) is not none)
}

pub proof fn a_split_leaves_one_owner(
  left: Boundary,
  middle: Boundary,
  right: Boundary,
  a: Segment,
  b: Segment,
) {
  require left <= middle <= right

  claim Int(Strip { left, right }.owns(a, b))
    == Int(Strip { left, right: middle }.owns(a, b)) + Int(Strip { left: middle, right }.owns(a, b))
}

pub proof fn one_strip_of_a_plan_owns_each_pair(plan: Plan, a: Segment, b: Segment) {
  claim plan.strips.count(strip => strip.owns(a, b)) == Int(meeting(a, b) is not none)

  owners_add_up(plan.strips, plan.strips.size, a, b)
}

proof fn owners_add_up(strips: [Strip], count: Int, a: Segment, b: Segment) {
  require tile(strips, whole_plane.left, whole_plane.right), 0 < count <= strips.size

  spec last = strips[count - 1]

  claim strips[..count].count(strip => strip.owns(a, b))
    == Int(Strip { left: whole_plane.left, right: last.right }.owns(a, b))

  decreases count

  if count > 1 {
    owners_add_up(strips, count - 1, a, b)
    a_split_leaves_one_owner(whole_plane.left, last.left, last.right, a, b)
  }
}

// The next six are about the tests that a network is built from.
pub proof fn a_crossing_goes_to_its_cell(a: Segment, b: Segment) {
  claim if meeting(a, b) is some(:cross(p)) {
    cell.of_crossing(a, b) is some(center) and is_in_cell(center, p.x, p.y, p.denominator)
  } else {
    cell.of_crossing(a, b) is none
  }

  if meeting(a, b) is some(:cross(p))
      and contact(a, b) is :cross(share)
      and cell.of_crossing(a, b) is some(center) {
    a_cell_holds_both_fractions(a, center, share.along, share.whole, p)
  }
}

pub proof fn no_cell_is_missed(s: Segment, center: Point, x: Int, y: Int, d: Int) {
  require passes_through(s, x, y, d), is_in_cell(center, x, y, d)

  claim cell.reaches(rightward(s), center)

  a_point_is_reached(rightward(s), center, x, y, d)
}

pub proof fn a_cell_that_is_reached_holds_a_point(s: Segment, center: Point) {
  require cell.reaches(rightward(s), center)

  spec p = on_diagonal(rightward(s), center)

  claim passes_through(s, p.0, p.1, p.2) and is_in_cell(center, p.0, p.1, p.2)

  the_diagonal_is_crossed(rightward(s), center)
}

// Whether a segment is in a cell when it's `along / whole` of the way from its start to its end.
spec fn is_there_at(s: Segment, center: Point, along: Int, whole: Int) -> Bool {
  x = s.start.x * whole + (s.end.x - s.start.x) * along
  y = s.start.y * whole + (s.end.y - s.start.y) * along
  is_in_cell(center, x, y, whole)
}

pub proof fn cells_are_ordered_as_they_are_reached(
  s: Segment,
  a: Point,
  b: Point,
  sooner: Int,
  later: Int,
  whole: Int,
) {
  require a != b, sooner <= later, is_there_at(s, a, sooner, whole), is_there_at(s, b, later, whole)

  claim cell.is_earlier(s, a, b) and not cell.is_earlier(s, b, a)
}

// So no vertex can lie inside an edge: the route would have gone by way of it.
pub proof fn a_route_passes_over_no_vertex(s: Segment, edge: Segment, inside: Point) {
  require cell.reaches(rightward(s), edge.start), cell.reaches(rightward(s), edge.end)
  require cell.is_earlier(s, edge.start, edge.end), is_on(edge, inside), not is_end(edge, inside)

  claim cell.reaches(rightward(s), inside)
  claim cell.is_earlier(s, edge.start, inside) and cell.is_earlier(s, inside, edge.end)

  turn_is_between(rightward(s), edge, inside)
  columns_are_between(edge, inside)
}

// So a loose vertex that passes this test bends nothing, and one that fails it isn't in that edge.
pub proof fn a_loose_vertex_joins_only_an_edge_that_it_is_on(
  s: Segment,
  edge: Segment,
  vertex: Point,
) {
  require cell.is_earlier(s, edge.start, vertex), cell.is_earlier(s, vertex, edge.end)

  claim (loose.passing_of(edge, vertex) is :through) == is_on(edge, vertex)
}

spec fn is_within(n: Int, limit: Int) -> Bool { 0 <= n <= limit or limit <= n <= 0 }

spec fn is_before(p: Point, q: Point) -> Bool { p.x < q.x or (p.x == q.x and p.y <= q.y) }

spec fn is_between(s: Segment, p: Point) -> Bool {
  (is_before(s.start, p) and is_before(p, s.end)) or (is_before(s.end, p) and is_before(p, s.start))
}

// Says when each end of b is on a, in the terms that `contact` uses.
proof fn ends_on_other(a: Segment, b: Segment) {
  spec whole = across(a.start, a.end, b)
  spec along = across(a.start, b.start, b)

  claim is_on(a, a.start) and is_on(a, a.end)
  claim every p in [b.start, b.end] {
    is_on(a, p) == (turn(a, p.x, p.y, 1) == 0 and is_between(a, p))
      and if whole != 0 {
        is_on(a, p) == (turn(a, p.x, p.y, 1) == 0 and is_within(along, whole))
      }
      and if whole == 0 and is_on(a, p) { along == 0 }
  }

  on_by_order(a, b.start)  // `contact` goes by the points' order, and not by a box.
  on_by_order(a, b.end)    // Both ends are treated alike.
  on_by_share(a, b.start, b)
  on_by_share(a, b.end, b)
}

proof fn lines_meet_once(a: Segment, b: Segment, p: Point, q: Point) {
  require is_on(a, p), is_on(b, p), is_on(a, q), is_on(b, q)

  claim across(a.start, a.end, b) == 0 or p == q

  prove (p.x - q.x) * across(a.start, a.end, b) == 0
  prove (p.y - q.y) * across(a.start, a.end, b) == 0
}

proof fn lines_meet_within(a: Segment, b: Segment, x: Int, y: Int, d: Int) {
  require passes_through(a, x, y, d), turn(b, x, y, d) == 0, across(a.start, a.end, b) != 0

  spec whole = across(a.start, a.end, b)
  spec along = across(a.start, b.start, b)

  claim is_within(along, whole)

  in_proportion(x - a.start.x * d, (a.end.x - a.start.x) * d, along, whole)
  in_proportion(y - a.start.y * d, (a.end.y - a.start.y) * d, along, whole)
}

proof fn parallels_are_in_line(a: Segment, b: Segment, x: Int, y: Int, d: Int) {
  require passes_through(a, x, y, d), turn(b, x, y, d) == 0, across(a.start, a.end, b) == 0

  claim across(a.start, b.start, b) == 0

  spec gap = across(a.start, b.start, b)
  if a.start.x != a.end.x {
    prove (a.end.x - a.start.x) * d * gap == 0
  } else if a.start.y != a.end.y {
    prove (a.end.y - a.start.y) * d * gap == 0
  } else {
    prove x == a.start.x * d and y == a.start.y * d
  }
}

proof fn ends_interleave(a: Segment, b: Segment, x: Int, y: Int, d: Int) {
  require passes_through(a, x, y, d), passes_through(b, x, y, d)
  require is_before(a.start, a.end), is_before(b.start, b.end)

  claim is_before(a.start, b.end)

  prove a.start.x * d < x or a.start.y * d <= y
  prove x < b.end.x * d or y <= b.end.y * d
}

proof fn on_by_order(s: Segment, p: Point) {
  claim is_on(s, p) == (turn(s, p.x, p.y, 1) == 0 and is_between(s, p))
}

proof fn on_by_share(s: Segment, p: Point, other: Segment) {
  spec whole = across(s.start, s.end, other)
  spec along = across(s.start, p, other)

  claim if whole != 0 {
    is_on(s, p) == (turn(s, p.x, p.y, 1) == 0 and is_within(along, whole))
  }

  claim if whole == 0 and is_on(s, p) { along == 0 }

  if turn(s, p.x, p.y, 1) == 0 {
    prove (p.x - s.start.x) * whole == (s.end.x - s.start.x) * along
    prove (p.y - s.start.y) * whole == (s.end.y - s.start.y) * along
    if whole != 0 {
      in_proportion(p.x - s.start.x, s.end.x - s.start.x, along, whole)  // It's usually x.

      // If the segment is vertical, it's y that decides.
      in_proportion(p.y - s.start.y, s.end.y - s.start.y, along, whole)
    }
  }
}

// If n / limit is along / whole, they're both between 0 and 1, or neither is.
proof fn in_proportion(n: Int, limit: Int, along: Int, whole: Int) {
  require whole != 0, n * whole == limit * along

  claim if limit == 0 { n == 0 } else { is_within(n, limit) == is_within(along, whole) }
  claim if along == 0 { n == 0 }
  claim if along == whole { n == limit }
}
