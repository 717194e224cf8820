// Looks at a network from outside, for both the tests and bench/network.stet. A program can't
// import a .tests file.

import crossings { Network, Point, Segment }

// Returns two edges, or an edge and a vertex, that have more in common than an end of both. No
// network should have any.
pub fn find_bad_joint(net: Network) -> (Segment, Segment)? {
  lines = net.edges.map(edge => {
    Segment { start: net.vertices[edge.first], end: net.vertices[edge.second] }
  }) + net.vertices.map(vertex => Segment { start: vertex, end: vertex })

  for each in crossings.intersections(lines) {
    (a, b) = (lines[each.first], lines[each.second])
    is_joint =
      each.meeting is :touch(point) and [a, b].all(line => [line.start, line.end].has(point))
    if not is_joint { return (a, b) }
  }

  none
}

// Returns the ends of a segment's route, and the places where it turns.
pub fn shape_of(net: Network, segment: Int) -> List<Point> {
  var corners = List<Point>()
  for k in net.route(segment) {
    next = net.vertices[k]
    if corners is [.., before, last] and goes_straight(before, last, next) { _ = corners.pop() }
    corners.push(next)
  }

  corners
}

fn goes_straight(a: Point, b: Point, c: Point) -> Bool {
  (i128(b.x) - a.x) * (Int(c.y) - b.y) == (i128(b.y) - a.y) * (Int(c.x) - b.x)
    and (a < b) == (b < c)
}
