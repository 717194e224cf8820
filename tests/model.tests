// A slow, plain version of the package, which shares none of its code.

import big { Integer }
import crossings { ExactPoint, Intersection, Meeting, Point, Segment }

// A point as (x, y, denominator), in lowest terms.
pub type Place = (i128, i128, i128)
pub type Common = cross(Place) | touch(Point) | overlap(Point, Point)

pub fn place_of(point: ExactPoint) -> Place { (point.x, point.y, point.denominator) }

// Puts the package's answer in the model's terms.
pub fn common_of(meeting: Meeting) -> Common {
  match meeting {
    :cross(point) => :cross(place_of(point))
    :touch(point) => :touch(point)
    :overlap(stretch) => :overlap(stretch.start, stretch.end)
  }
}

pub fn all_common_of(found: [Intersection]) -> List<(Int, Int, Common)> {
  found.map(each => (Int(each.first), Int(each.second), common_of(each.meeting)))
}

// The line through a segment, as a * x + b * y == c.
fn line_through(s: Segment) -> (i128, i128, i128) {
  a = i128(s.end.y) - s.start.y
  b = i128(s.start.x) - s.end.x
  (a, b, a * s.start.x + b * s.start.y)
}

pub fn side(s: Segment, p: Point) -> i128 {
  (a, b, c) = line_through(s)
  (a * p.x + b * p.y - c).sign()
}

pub fn is_on(s: Segment, p: Point) -> Bool {
  min(s.start.x, s.end.x) <= p.x <= max(s.start.x, s.end.x)
    and min(s.start.y, s.end.y) <= p.y <= max(s.start.y, s.end.y)
    and side(s, p) == 0
}

fn euclid(a: i128, b: i128) -> i128 {
  if b == 0 { a.abs() } else { euclid(b, a % b) }
}

pub fn common(s: Segment, t: Segment) -> Common? {
  ends = [s.start, s.end, t.start, t.end].filter(p => is_on(s, p) and is_on(t, p))
  if ends.min_by(p => (p.x, p.y)) is some(first) and ends.max_by(p => (p.x, p.y)) is some(last) {
    return if first == last { :touch(first) } else { :overlap(first, last) }
  }

  if side(s, t.start) * side(s, t.end) >= 0 or side(t, s.start) * side(t, s.end) >= 0 {
    return none
  }

  // This is Cramer's rule.
  (a, b, c) = line_through(s)
  (d, e, f) = line_through(t)
  (x, y, denominator) = (c * e - b * f, a * f - c * d, a * e - b * d)
  divisor = euclid(euclid(x, y), denominator) * denominator.sign()
  :cross((x / divisor, y / divisor, denominator / divisor))
}

// Whether a point is on a segment's line, worked out in integers that can't overflow.
pub fn is_on_line(s: Segment, point: ExactPoint) -> Bool {
  (a, b, c) = line_through(s)
  product(a, point.x).add(product(b, point.y)) == product(c, point.denominator)
}

fn product(a: i128, b: i128) -> Integer { Integer.from_i128(a).mul(Integer.from_i128(b)) }

// Tries every pair.
pub fn all_common(segments: [Segment]) -> List<(Int, Int, Common)> {
  var all = List<(Int, Int, Common)>()
  for i in 0..segments.size {
    for j in i + 1..segments.size {
      if common(segments[i], segments[j]) is some(found) { all.push((i, j, found)) }
    }
  }

  all
}

// The places inside a segment where any of the others meets it, from its start to its end.
pub fn cut_places(s: Segment, others: [Segment]) -> List<Place> {
  var places = List<Place>()
  for other in others {
    match common(s, other) else continue {
      :cross(place) => places.push_unique(place)
      :touch(point) => places.push_unique(whole_place(point))
      :overlap(first, last) => {
        places.push_unique(whole_place(first))
        places.push_unique(whole_place(last))
      }
    }
  }

  places.retain(place => place != whole_place(s.start) and place != whole_place(s.end))
  places.sort_with((p, q) => {
    progress(s, p).mul(Integer.from_i128(q.2)).compare(progress(s, q).mul(Integer.from_i128(p.2)))
      < 0
  })

  places
}

fn whole_place(point: Point) -> Place { (point.x, point.y, 1) }

// The dot product of the segment's direction and a place, times the place's denominator.
fn progress(s: Segment, place: Place) -> Integer {
  product(i128(s.end.x) - s.start.x, place.0).add(product(i128(s.end.y) - s.start.y, place.1))
}

// The floats that are nearest to a point's coordinates.
pub fn nearest_floats(point: ExactPoint) -> (F64, F64) {
  (nearest_float(point.x, point.denominator), nearest_float(point.y, point.denominator))
}

fn nearest_float(numerator: i128, denominator: i128) -> F64 {
  quotient = Integer.from_i128(numerator).divide_to_float(Integer.from_i128(denominator))
  quotient else panic("a denominator is positive")
}

// The whole point whose cell holds a place. Halves go up.
fn cell_of(place: Place) -> Point {
  Point { x: nearest_whole(place.0, place.2), y: nearest_whole(place.1, place.2) }
}

fn nearest_whole(numerator: i128, denominator: i128) -> i32 {
  i32(numerator.floor_div(denominator) + Int(2 * numerator.floor_mod(denominator) >= denominator))
}

// The whole points whose cells hold an end or a crossing.
pub fn vertices_of(segments: [Segment]) -> List<Point> {
  var points = Set<Point>()
  for s in segments { points.extend([s.start, s.end]) }
  for (_, _, found) in all_common(segments) {
    if found is :cross(place) { points.add(cell_of(place)) }
  }

  points.keys().sorted_by(p => (p.x, p.y))
}

// The places of the dots whose cells hold no end of a line, and no crossing.
pub fn loose_vertices_of(segments: [Segment]) -> Set<Point> {
  var points = Set.of(segments.filter(s => s.start == s.end).map(dot => dot.start))
  for s in segments {
    if s.start != s.end { points.retain(p => p != s.start and p != s.end) }
  }

  for (_, _, found) in all_common(segments) {
    if found is :cross(place) { points.retain(p => p != cell_of(place)) }
  }

  points
}

// A time at which a segment is in a cell, if it ever is. It's at its start at 0, and at its end at
// `whole`. It only gets to a side of a cell at an even time, so each of those is tried, and the
// next.
pub fn time_in_cell(s: Segment, center: Point) -> i128? {
  (dx, dy) = (i128(s.end.x) - s.start.x, i128(s.end.y) - s.start.y)
  whole = 4 * max(dx.abs(), 1) * max(dy.abs(), 1)
  var times: List<i128> = [0]
  for (gap, speed) in [(i128(center.x) - s.start.x, dx), (i128(center.y) - s.start.y, dy)] {
    if speed == 0 { continue }
    for half in [-1, 1] {
      time = (2 * gap + half) * whole / (2 * speed)
      times.extend([time, time + 1])
    }
  }

  times.first_where(time => {
    0 <= time <= whole
      and cell_of((s.start.x * whole + dx * time, s.start.y * whole + dy * time, whole)) == center
  })
}

// Tries every vertex.
pub fn route_of(s: Segment, vertices: [Point]) -> List<Int> {
  var visits = List<(i128, Int)>()
  for number, vertex in vertices {
    if time_in_cell(s, vertex) is some(time) { visits.push((time, number)) }
  }

  visits.sorted().map(visit => visit.1)
}

// The routes when the dots are left loose.
pub fn loose_routes_of(segments: [Segment]) -> List<List<Int>> {
  (vertices, loose) = (vertices_of(segments), loose_vertices_of(segments))
  segments.map(s => {
    route = route_of(s, vertices)
    if s.start == s.end { return route }
    split_steps(route.filter(k => not loose.has(vertices[k])), vertices)
  })
}

// Tries every vertex against each step of a route, so that none is left inside an edge.
fn split_steps(route: [Int], vertices: [Point]) -> List<Int> {
  var split: List<Int> = [route[0]]
  for at in 1..route.size {
    step = Segment { start: vertices[route[at - 1]], end: vertices[route[at]] }
    var passed = List<Int>()
    for k, vertex in vertices {
      if is_on(step, vertex) and vertex != step.start { passed.push(k) }
    }

    split.append(if route[at - 1] < route[at] { passed } else { passed.reversed() })
  }

  split
}

// Each edge as its two vertices, and its sources as a segment and whether that goes forward.
pub fn edges_of(routes: [List<Int>]) -> List<((Int, Int), List<(Int, Bool)>)> {
  var sources = Map<(Int, Int), List<(Int, Bool)>>()
  for segment, route in routes {
    for k in 1..route.size {
      (a, b) = (route[k - 1], route[k])
      sources.get_or_insert(if a < b { (a, b) } else { (b, a) }, []).push((segment, a < b))
    }
  }

  sources.map((edge, users) => (edge, users)).sorted()
}

// Whether some point of a segment is at most half a unit from p, in x and in y.
pub fn is_within_half(s: Segment, p: Point) -> Bool {
  (a, b, c) = line_through(s)
  min(s.start.x, s.end.x) <= p.x <= max(s.start.x, s.end.x)
    and min(s.start.y, s.end.y) <= p.y <= max(s.start.y, s.end.y)
    and 2 * (a * p.x + b * p.y - c).abs() <= a.abs() + b.abs()
}

// The numbers of the edges at a vertex, by the angle at which they leave it.
pub fn edges_around(vertex: Int, vertices: [Point], edges: [(Int, Int)]) -> List<Int> {
  var found = List<((Int, i128), Int)>()
  for k, (a, b) in edges {
    if a == vertex { found.push((angle(vertices[a], vertices[b]), k)) }
    if b == vertex { found.push((angle(vertices[b], vertices[a]), k)) }
  }

  found.sorted().map(each => each.1)
}

// A number of quarter turns, and the slope that's left, with enough bits to tell any two apart.
fn angle(from: Point, to: Point) -> (Int, i128) {
  var x = i128(to.x) - from.x, y = i128(to.y) - from.y, quarters = 0
  while not (x > 0 and y >= 0) { (x, y, quarters) = (y, -x, quarters + 1) }
  (quarters, (y << 70) / x)
}
