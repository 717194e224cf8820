// Rules that every network keeps. These are about the harm, so they don't ask the model for its
// network.

import crossings { Network, Point, Segment, network }
import ./drawings { Style, dotted_drawing, drawing }
import ./inspect { find_bad_joint, shape_of }
import ./model

test "edges meet only at their ends, and no vertex is inside one" (style: Style, seed: Int) {
  expect find_bad_joint(network(drawing(style, seed, 16))) is none
  expect find_bad_joint(network(dotted_drawing(style, seed, 8), dots: :loose)) is none
}

fn expect_walkable(segments: [Segment], net: Network) {
  var steps = Map<(Int, Point), Point>()
  for k, edge in net.edges {
    (a, b) = (net.vertices[edge.first], net.vertices[edge.second])
    for source in net.sources(k) {
      (from, to) = if source.is_forward { (a, b) } else { (b, a) }
      expect not steps.has((Int(source.segment), from))
      steps[(Int(source.segment), from)] = to
    }
  }

  for k, segment in segments {
    var at = segment.start
    while steps.swap_remove((k, at)) is some(next) {
      expect model.is_within_half(segment, next)
      at = next
    }

    expect at == segment.end
  }

  expect steps.is_empty()
}

test "each segment can be walked from its start to its end, by edges that stay beside it" (
  style: Style,
  seed: Int,
) {
  segments = drawing(style, seed, 25)
  expect_walkable(segments, network(segments))

  dotted = dotted_drawing(style, seed, 8)
  expect_walkable(dotted, network(dotted, dots: :loose))
}

test "loose dots stay where they are, and change no line's shape" (style: Style, seed: Int) {
  segments = dotted_drawing(style, seed, 12)
  net = network(segments, dots: :loose)
  bare = network(segments.filter(each => each.start != each.end))
  var line = 0
  for k, segment in segments {
    if segment.start == segment.end {
      expect net.route(k).map(vertex => net.vertices[vertex]) == [segment.start]
    } else {
      expect shape_of(net, k) == shape_of(bare, line)
      line += 1
    }
  }
}
