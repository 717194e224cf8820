// Times `network` on a large drawing. It prints the network's size, with a checksum that depends on
// every order in it, and logs the time. With `check`, it panics if the network breaks a rule.
// With `loose`, it leaves the dots loose.

import crossings { Network, Point, Segment }
import ../tests/inspect { find_bad_joint, shape_of }
import ./checksum { Checksum }
import ./shapes

fn main() -> u8 {
  args = Env.args().map(arg => "{arg}")
  (is_loose, is_checked) = (args.has("loose"), args.has("check"))
  if args.filter(arg => arg != "loose" and arg != "check") is [name, count]
      and shapes.draw_named(name, count) is some(segments) {
    start = Clock.monotonic()
    net = crossings.network(segments, if is_loose { :loose } else { :attached })
    Log.line("network: {(Clock.monotonic() - start).ms()} ms")
    Console.print(summary(net))
    if is_checked {
      if find_bad_joint(net) is some((a, b)) { panic("{a} and {b} meet inside one of them") }
      if is_loose { check_shapes(segments, net) } else { check_routes(segments, net) }
    }

    return 0
  }

  Log.line("usage: network SHAPE SEGMENTS [loose] [check], as in `network map 8000000`")
  shapes.log_usage()
  2
}

fn summary(net: Network) -> Text {
  var sum = Checksum {}, visits = 0
  for k, vertex in net.vertices {
    for n in [vertex.x, vertex.y] { sum.add(u64.wrap(n)) }
    for edge in net.around(k) { sum.add(u64.wrap(edge)) }
  }

  for k, edge in net.edges {
    for n in [edge.first, edge.second] { sum.add(u64.wrap(n)) }
    for each in net.sources(k) {
      sum.add(u64.wrap(2 * Int(each.segment) + Int(each.is_forward)))
    }
  }

  for k in 0..net.segment_count {
    visits += net.route(k).size
    sum.add(u64.wrap(visits))
    for vertex in net.route(k) { sum.add(u64.wrap(vertex)) }
  }

  "{net.vertices.size} vertices, {net.edges.size} edges, {visits} in routes, checksum {sum}"
}

// Every route has to join its segment's ends, and some of the segments are tried against every
// vertex.
fn check_routes(segments: [Segment], net: Network) {
  for k, segment in segments {
    route = net.route(k)
    if Segment { start: net.vertices[route[0]], end: net.vertices[route[route.size - 1]] }
        != segment {
      panic("route {k} doesn't join its segment's ends")
    }
  }

  // A map's long lines come last.
  for back in 0..segments.size by segments.size / 100 + 1 {
    k = segments.size - 1 - back
    route = net.route(k).sorted().map(vertex => net.vertices[vertex])
    if route != net.vertices.filter(vertex => is_in_cell(segments[k], vertex)) {
      panic("route {k} has the wrong vertices")
    }
  }
}

// Every dot has to be where it was, and every line has to have the shape that it has without them.
fn check_shapes(segments: [Segment], net: Network) {
  bare = crossings.network(segments.filter(each => each.start != each.end))
  var line = 0
  for k, segment in segments {
    if segment.start == segment.end {
      if shape_of(net, k) != [segment.start] { panic("dot {k} has moved") }
    } else {
      if shape_of(net, k) != shape_of(bare, line) { panic("a dot has bent line {k}") }
      line += 1
    }
  }
}

// A line is in a cell if it parts the corners, or goes through the bottom left one.
fn is_in_cell(s: Segment, center: Point) -> Bool {
  if not (min(s.start.x, s.end.x) <= center.x <= max(s.start.x, s.end.x)) { return false }
  if not (min(s.start.y, s.end.y) <= center.y <= max(s.start.y, s.end.y)) { return false }
  sides = [(-1, -1), (-1, 1), (1, -1), (1, 1)].map(((x, y)) => {
    (i128(s.end.x) - s.start.x) * (2 * (Int(center.y) - s.start.y) + y)
      - (i128(s.end.y) - s.start.y) * (2 * (Int(center.x) - s.start.x) + x)
  })

  sides[0] == 0 or (sides.any(side => side < 0) and sides.any(side => side > 0))
}
