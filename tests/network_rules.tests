// Rules that every network keeps. These are about the harm, so they don't ask the model for its
// network.

import crossings { Network, Point, Segment, network }
import ./drawings { Style, dotted_drawing, drawing }
import ./model

fn expect_only_ends_meet(net: Network) {
  lines = net.edges.map(edge => {
    Segment { start: net.vertices[edge.first], end: net.vertices[edge.second] }
  }) + net.vertices.map(vertex => Segment { start: vertex, end: vertex })

  for each in crossings.intersections(lines) {
    expect each.meeting is :touch(point)
      and [lines[each.first], lines[each.second]].all(line => [line.start, line.end].has(point))
  }
}

test "edges meet only at their ends, and no vertex is inside one" (style: Style, seed: Int) {
  expect_only_ends_meet(network(drawing(style, seed, 16)))
  expect_only_ends_meet(network(dotted_drawing(style, seed, 8), dots: :loose))
}

fn expect_walkable(segments: [Segment], net: Network) {
  var steps = Map<(Int, Point), Point>()
  for k, edge in net.edges {
    (a, b) = (net.vertices[edge.first], net.vertices[edge.second])
    for source in net.sources(k) {
      (from, to) = if source.is_forward { (a, b) } else { (b, a) }
      expect not steps.has((Int(source.segment), from))
      steps[(Int(source.segment), from)] = to
    }
  }

  for k, segment in segments {
    var at = segment.start
    while steps.swap_remove((k, at)) is some(next) {
      expect model.is_within_half(segment, next)
      at = next
    }

    expect at == segment.end
  }

  expect steps.is_empty()
}

test "each segment can be walked from its start to its end, by edges that stay beside it" (
  style: Style,
  seed: Int,
) {
  segments = drawing(style, seed, 25)
  expect_walkable(segments, network(segments))

  dotted = dotted_drawing(style, seed, 8)
  expect_walkable(dotted, network(dotted, dots: :loose))
}

// The ends of a segment's route, and the places where it turns.
fn shape_of(net: Network, segment: Int) -> List<Point> {
  var corners = List<Point>()
  for k in net.route(segment) {
    end = net.vertices[k]
    if corners is [.., start, last] and model.is_on(Segment { start, end }, last) {
      _ = corners.pop()
    }

    corners.push(end)
  }

  corners
}

test "loose dots stay where they are, and change no line's shape" (style: Style, seed: Int) {
  segments = dotted_drawing(style, seed, 12)
  net = network(segments, dots: :loose)
  bare = network(segments.filter(each => each.start != each.end))
  var line = 0
  for k, segment in segments {
    if segment.start == segment.end {
      expect net.route(k).map(vertex => net.vertices[vertex]) == [segment.start]
    } else {
      expect shape_of(net, k) == shape_of(bare, line)
      line += 1
    }
  }
}
