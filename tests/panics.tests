// Asking about something that doesn't exist panics.

import crossings { Segment, cut_points, intersections, network }
import sim
import tasks

test "naming a segment that isn't in the list panics" {
  segments = [Segment(0, 0, 3, 2), Segment(0, 1, 3, -3)]
  found = intersections(segments)
  cuts = cut_points(segments, found)
  sim.allow_panics(3)
  expect tasks.isolated(
    () => cut_points(segments[..1], found).segment_count
  ) fails tasks.StopReport { .. }
  expect tasks.isolated(() => cuts.along(2).size) fails tasks.StopReport { .. }
  expect tasks.isolated(() => cuts.along(-1).size) fails tasks.StopReport { .. }
}

test "asking about a segment, an edge or a vertex that doesn't exist panics" {
  net = network([Segment(0, 0, 4, 4), Segment(0, 4, 4, 0)])
  (segment, edge, vertex) = each((-1, -1, -1), (2, 4, 5))
  sim.allow_panics(3)
  expect tasks.isolated(() => net.route(segment).size) fails tasks.StopReport { .. }
  expect tasks.isolated(() => net.sources(edge).size) fails tasks.StopReport { .. }
  expect tasks.isolated(() => net.around(vertex).size) fails tasks.StopReport { .. }
}

test "asking an empty network for a route panics" {
  net = network([])
  sim.allow_panics(1)
  expect tasks.isolated(() => net.route(0).size) fails tasks.StopReport { .. }
}
