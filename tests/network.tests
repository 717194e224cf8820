import crossings { Dots, Network, Point, Segment, network }
import sim
import tasks
import ./drawings { Style, copied_drawing, dotted_drawing, drawing }
import ./model

const low: i32 = -2_147_483_648
const high: i32 = 2_147_483_647

fn vertices_of(net: Network) -> Text { net.vertices.map(p => "({p.x},{p.y})").join(", ") }

fn routes_of(net: Network) -> Text {
  List.filled_by(net.segment_count, k => "{net.route(k)}".replace(" ", "")).join(", ")
}

fn edges_of(net: Network) -> Text {
  List
    .filled_by(net.edges.size, k => {
      sources =
        net.sources(k).map(each => "{each.segment}{if each.is_forward { "f" } else { "b" }}")
      "{net.edges[k].first}-{net.edges[k].second} ({sources.join(", ")})"
    })
    .join(", ")
}

test "a crossing goes to the whole point whose cell holds it" {
  net = network([Segment(0, 0, 10, 0), Segment(1, -1, 2, 1), Segment(7, 0, 7, 5)])
  expect vertices_of(net) == "(0,0), (1,-1), (2,0), (2,1), (7,0), (7,5), (10,0)"
  expect routes_of(net) == "[0,2,4,6], [1,2,3], [4,5]"
  expect edges_of(net) == "0-2 (0f), 1-2 (1f), 2-3 (1f), 2-4 (0f), 4-5 (2f), 4-6 (0f)"
  expect net.around(2) == [3, 2, 0, 1] and net.around(4) == [5, 4, 3]
}

test "overlaps and copies merge" {
  net = network([Segment(0, 0, 6, 0), Segment(9, 0, 3, 0), Segment(0, 0, 6, 0)])
  expect vertices_of(net) == "(0,0), (3,0), (6,0), (9,0)"
  expect routes_of(net) == "[0,1,2], [3,2,1], [0,1,2]"
  expect edges_of(net) == "0-1 (0f, 2f), 1-2 (0f, 1b, 2f), 2-3 (1b)"
}

test "two triangles that share a side have one edge there" {
  lower = [Segment(0, 0, 4, 0), Segment(4, 0, 0, 4), Segment(0, 4, 0, 0)]
  upper = [Segment(4, 0, 4, 4), Segment(4, 4, 0, 4), Segment(0, 4, 4, 0)]
  net = network(lower[..] + upper)
  expect vertices_of(net) == "(0,0), (0,4), (4,0), (4,4)"
  expect routes_of(net) == "[0,2], [2,1], [1,0], [2,3], [3,1], [1,2]"
  expect edges_of(net) == "0-1 (2b), 0-2 (0f), 1-2 (1b, 5f), 1-3 (4b), 2-3 (3f)"
  expect net.around(0) == [1, 0] and net.around(1) == [3, 0, 2]
  expect net.around(2) == [4, 2, 1] and net.around(3) == [3, 4]
}

test "close parallels share an edge, though they never meet" {
  segments = [Segment(0, 0, 1, 10), Segment(0, 1, 1, 11)]
  expect crossings.intersections(segments).is_empty()

  net = network(segments)
  expect vertices_of(net) == "(0,0), (0,1), (1,10), (1,11)"
  expect routes_of(net) == "[0,1,2], [1,2,3]"
  expect edges_of(net) == "0-1 (0f), 1-2 (0f, 1f), 2-3 (1f)"
}

test "a segment bends to the vertex of one that it never meets" {
  net = network([Segment(0, 0, 10, 1), Segment(4, 0, 4, -3), Segment(6, 0, 6, -3)])
  expect vertices_of(net) == "(0,0), (4,-3), (4,0), (6,-3), (6,0), (10,1)"
  expect routes_of(net) == "[0,2,5], [2,1], [4,3]"
  expect edges_of(net) == "0-2 (0f), 1-2 (1b), 2-5 (0f), 3-4 (2b)"
}

test "a corner is in the cell above it and to its right" {
  net = network([Segment(0, 1, 1, 0), Segment(0, 0, 0, 0), Segment(1, 1, 1, 1)])
  expect vertices_of(net) == "(0,0), (0,1), (1,0), (1,1)"
  expect routes_of(net) == "[1,3,2], [0], [3]"
  expect edges_of(net) == "1-3 (0f), 2-3 (0b)"
  expect net.around(0).is_empty() and net.around(3) == [0, 1]
}

test "segments that only touched share an edge when two crossings share a cell" {
  net = network([Segment(0, 0, 10, 1), Segment(0, 0, 10, 0), Segment(3, -2, 3, 2)])
  expect vertices_of(net) == "(0,0), (3,-2), (3,0), (3,2), (10,0), (10,1)"
  expect routes_of(net) == "[0,2,5], [0,2,4], [1,2,3]"
  expect edges_of(net) == "0-2 (0f, 1f), 1-2 (2f), 2-3 (2f), 2-4 (1f), 2-5 (0f)"
  expect net.around(2) == [3, 4, 2, 0, 1]
}

test "the plane's diagonals cross in the cell of the origin" {
  net = network([Segment(low, low, high, high), Segment(low, high, high, low)])
  expect net.vertices.map(p => (p.x, p.y))
    == [(low, low), (low, high), (0, 0), (high, low), (high, high)]
  expect routes_of(net) == "[0,2,4], [1,2,3]"
  expect edges_of(net) == "0-2 (0f), 1-2 (1f), 2-3 (1f), 2-4 (0f)"
  expect net.around(2) == [3, 1, 0, 2]
}

test "no segments give an empty network" {
  net = network([])
  expect net.vertices.is_empty() and net.edges.is_empty()
  sim.allow_panics(1)
  expect tasks.isolated(() => net.route(0).size) fails tasks.StopReport { .. }
}

pub fn expect_model_agrees(segments: [Segment], net: Network, dots: Dots = :attached) {
  vertices = model.vertices_of(segments)
  routes = match dots {
    :attached => segments.map(segment => model.route_of(segment, vertices))
    :loose => model.loose_routes_of(segments)
  }

  expect net.vertices == vertices
  for k, route in routes { expect net.route(k) == route }

  edges = model.edges_of(routes)
  ends = edges.map(edge => edge.0)
  expect net.edges.map(edge => (edge.first, edge.second)) == ends
  for k, (_, sources) in edges {
    expect net.sources(k).map(each => (Int(each.segment), each.is_forward)) == sources
  }

  for k in 0..vertices.size {
    expect net.around(k) == model.edges_around(k, vertices, ends)
  }
}

test "any segments give the model's network" (segments: List<Segment>) {
  expect_model_agrees(segments, network(segments))
}

test "awkward drawings give the model's network" (style: Style, seed: Int) {
  segments = drawing(style, seed, 25)
  expect_model_agrees(segments, network(segments))
}

// This and the next test are about the harm, so they don't ask the model for its network.
test "edges meet only at their ends, and no vertex is inside one" (style: Style, seed: Int) {
  expect_only_ends_meet(network(drawing(style, seed, 16)))
  expect_only_ends_meet(network(dotted_drawing(style, seed, 8), dots: :loose))
}

fn expect_only_ends_meet(net: Network) {
  lines = net.edges.map(edge => {
    Segment { start: net.vertices[edge.first], end: net.vertices[edge.second] }
  }) + net.vertices.map(vertex => Segment { start: vertex, end: vertex })

  for each in crossings.intersections(lines) {
    expect each.meeting is :touch(point)
      and [lines[each.first], lines[each.second]].all(line => [line.start, line.end].has(point))
  }
}

test "each segment can be walked from its start to its end, by edges that stay beside it" (
  style: Style,
  seed: Int,
) {
  segments = drawing(style, seed, 25)
  expect_walkable(segments, network(segments))

  dotted = dotted_drawing(style, seed, 8)
  expect_walkable(dotted, network(dotted, dots: :loose))
}

fn expect_walkable(segments: [Segment], net: Network) {
  var steps = Map<(Int, Point), Point>()
  for k, edge in net.edges {
    (a, b) = (net.vertices[edge.first], net.vertices[edge.second])
    for source in net.sources(k) {
      (from, to) = if source.is_forward { (a, b) } else { (b, a) }
      expect not steps.has((Int(source.segment), from))
      steps[(Int(source.segment), from)] = to
    }
  }

  for k, segment in segments {
    var at = segment.start
    while steps.swap_remove((k, at)) is some(next) {
      expect model.is_within_half(segment, next)
      at = next
    }

    expect at == segment.end
  }

  expect steps.is_empty()
}

test "edges as long as the plane are in order, even at nearly the same angle" {
  tips = [(high, high - 2), (high - 2, high), (high, high), (low, high), (high, low)]
  net = network(tips.map(((x, y)) => Segment(low, low, x, y)))
  expect net.around(0) == [2, 3, 4, 1, 0]
}

test "asking about a segment, an edge or a vertex that doesn't exist panics" {
  net = network([Segment(0, 0, 4, 4), Segment(0, 4, 4, 0)])
  (segment, edge, vertex) = each((-1, -1, -1), (2, 4, 5))
  sim.allow_panics(3)
  expect tasks.isolated(() => net.route(segment).size) fails tasks.StopReport { .. }
  expect tasks.isolated(() => net.sources(edge).size) fails tasks.StopReport { .. }
  expect tasks.isolated(() => net.around(vertex).size) fails tasks.StopReport { .. }
}

test "cleaning a network's own edges can bend them further" {
  once = network([Segment(0, 0, 10, 1), Segment(4, 0, 4, -3), Segment(6, 0, 6, -3)])
  twice = network(once.edges.map(edge => {
    Segment { start: once.vertices[edge.first], end: once.vertices[edge.second] }
  }))

  expect twice.vertices == once.vertices
  expect routes_of(twice) == "[0,2], [1,2], [2,4,5], [3,4]"
}

test "a line bends to a dot, unless the dots are loose" {
  segments = [Segment(0, 0, 10, 1), Segment(4, 0, 4, 0)]
  net = network(segments, dots: :loose)
  expect vertices_of(net) == "(0,0), (4,0), (10,1)"
  expect routes_of(net) == "[0,2], [1]"
  expect edges_of(net) == "0-2 (0f)"
  expect net.around(1).is_empty()
  expect routes_of(network(segments)) == "[0,1,2], [1]"
}

test "a line passes the corner of a loose dot's cell" {
  net = network([Segment(0, 1, 1, 0), Segment(0, 0, 0, 0), Segment(1, 1, 1, 1)], dots: :loose)
  expect vertices_of(net) == "(0,0), (0,1), (1,0), (1,1)"
  expect routes_of(net) == "[1,2], [0], [3]"
  expect edges_of(net) == "1-2 (0f)"
}

test "a dot where a line ends isn't loose" {
  net = network([Segment(0, 0, 10, 1), Segment(4, 0, 4, 0), Segment(4, 0, 4, -3)], dots: :loose)
  expect vertices_of(net) == "(0,0), (4,-3), (4,0), (10,1)"
  expect routes_of(net) == "[0,2,3], [2], [2,1]"
  expect edges_of(net) == "0-2 (0f), 1-2 (2b), 2-3 (0f)"
  expect net.around(2) == [2, 0, 1]
}

test "a dot whose cell holds a crossing isn't loose" {
  net = network([Segment(0, 0, 10, 1), Segment(1, -1, 2, 1), Segment(2, 0, 2, 0)], dots: :loose)
  expect vertices_of(net) == "(0,0), (1,-1), (2,0), (2,1), (10,1)"
  expect routes_of(net) == "[0,2,4], [1,2,3], [2]"
  expect edges_of(net) == "0-2 (0f), 1-2 (1f), 2-3 (1f), 2-4 (0f)"
}

test "two dots in one place make one loose vertex" {
  dot = Segment(7, 1, 7, 1)
  segments = [Segment(0, 0, 10, 1), Segment(10, 1, 0, 0), dot, dot, Segment(3, -2, 3, 2)]
  net = network(segments, dots: :loose)
  expect vertices_of(net) == "(0,0), (3,-2), (3,0), (3,2), (7,1), (10,1)"
  expect routes_of(net) == "[0,2,5], [5,2,0], [4], [4], [1,2,3]"
  expect edges_of(net) == "0-2 (0f, 1b), 1-2 (4f), 2-3 (4f), 2-5 (0f, 1b)"
  expect net.around(2) == [3, 2, 0, 1] and net.around(4).is_empty()
}

test "there may be only loose dots, or nothing at all" {
  net = network([Segment(2, 2, 2, 2), Segment(1, 5, 1, 5)], dots: :loose)
  expect vertices_of(net) == "(1,5), (2,2)"
  expect routes_of(net) == "[1], [0]"
  expect net.edges.is_empty()
  expect network([], dots: :loose).vertices.is_empty()
}

test "a loose dot that's exactly on an edge splits it" {
  net = network([Segment(0, 0, 10, 0), Segment(4, 0, 4, 0), Segment(10, 0, 0, 0)], dots: :loose)
  expect routes_of(net) == "[0,1,2], [1], [2,1,0]"
  expect edges_of(net) == "0-1 (0f, 2b), 1-2 (0f, 2b)"
}

test "loose dots split an upright line in the order that it gets to them" {
  dots = [Segment(0, 3, 0, 3), Segment(0, 6, 0, 6), Segment(1, 5, 1, 5)]
  net = network([Segment(0, 9, 0, 0)] + dots, dots: :loose)
  expect vertices_of(net) == "(0,0), (0,3), (0,6), (0,9), (1,5)"
  expect routes_of(net) == "[3,2,1,0], [1], [2], [4]"
  expect edges_of(net) == "0-1 (0b), 1-2 (0b), 2-3 (0b)"
  expect net.around(4).is_empty()
}

test "it's the bent edge that a loose dot splits, and not the line as it was drawn" {
  // The line is bent to (2, 0). That takes it off (5, 1), and onto (1, 0) and (6, 1).
  dots = [Segment(1, 0, 1, 0), Segment(5, 1, 5, 1), Segment(6, 1, 6, 1)]
  net = network([Segment(0, 0, 10, 2), Segment(2, 0, 2, -3)] + dots, dots: :loose)
  expect vertices_of(net) == "(0,0), (1,0), (2,-3), (2,0), (5,1), (6,1), (10,2)"
  expect routes_of(net) == "[0,1,3,5,6], [3,2], [1], [4], [5]"
}

// The ends of a segment's route, and the places where it turns.
fn shape_of(net: Network, segment: Int) -> List<Point> {
  var corners = List<Point>()
  for k in net.route(segment) {
    end = net.vertices[k]
    if corners is [.., start, last] and model.is_on(Segment { start, end }, last) {
      _ = corners.pop()
    }

    corners.push(end)
  }

  corners
}

test "loose dots stay where they are, and change no line's shape" (style: Style, seed: Int) {
  segments = dotted_drawing(style, seed, 12)
  net = network(segments, dots: :loose)
  bare = network(segments.filter(each => each.start != each.end))
  var line = 0
  for k, segment in segments {
    if segment.start == segment.end {
      expect net.route(k).map(vertex => net.vertices[vertex]) == [segment.start]
    } else {
      expect shape_of(net, k) == shape_of(bare, line)
      line += 1
    }
  }
}

test "loose dots give the model's network" (style: Style, seed: Int) {
  segments = dotted_drawing(style, seed, 12)
  expect_model_agrees(segments, network(segments, dots: :loose), :loose)
}

test "drawings full of copies give the model's network" (style: Style, dots: Dots, seed: Int) {
  segments = copied_drawing(style, seed, 6, 30)
  expect_model_agrees(segments, network(segments, dots), dots)
}

test "copies of a loose dot split an edge once" {
  net = network([Segment(0, 0, 10, 0), Segment(4, 0, 4, 0), Segment(4, 0, 4, 0)], dots: :loose)
  expect vertices_of(net) == "(0,0), (4,0), (10,0)"
  expect routes_of(net) == "[0,1,2], [1], [1]"
  expect edges_of(net) == "0-1 (0f), 1-2 (0f)"
}

// test/network.sh runs the next three with a million copies.
test "each copy of a dot has its own route" {
  net = network([Segment(0, 0, 10, 1)] + List.filled(3, Segment(4, 0, 4, 0)))
  expect vertices_of(net) == "(0,0), (4,0), (10,1)"
  expect routes_of(net) == "[0,1,2], [1], [1], [1]"
  expect edges_of(net) == "0-1 (0f), 1-2 (0f)"
}

test "each copy of a line is a source, in its own direction" {
  trip = [Segment(0, 0, 10, 1), Segment(10, 1, 0, 0)]
  net = network(trip[..] + trip, each(Dots.all))
  expect vertices_of(net) == "(0,0), (10,1)"
  expect routes_of(net) == "[0,1], [1,0], [0,1], [1,0]"
  expect edges_of(net) == "0-1 (0f, 1b, 2f, 3b)"
}

test "copies that cross copies make one vertex" {
  four = [Segment(0, 0, 10, 1), Segment(1, -1, 2, 1), Segment(4, 0, 4, 0), Segment(10, 1, 0, 0)]
  net = network(four[..] + four)
  expect vertices_of(net) == "(0,0), (1,-1), (2,0), (2,1), (4,0), (10,1)"
  expect routes_of(net) == "[0,2,4,5], [1,2,3], [4], [5,4,2,0], [0,2,4,5], [1,2,3], [4], [5,4,2,0]"
  expect edges_of(net)
    == "0-2 (0f, 3b, 4f, 7b), 1-2 (1f, 5f), 2-3 (1f, 5f), 2-4 (0f, 3b, 4f, 7b), 4-5 (0f, 3b, 4f, 7b)"
  expect net.around(2) == [3, 2, 0, 1]

  loose = network(four[..] + four, dots: :loose)
  expect loose.vertices == net.vertices
  expect routes_of(loose) == "[0,2,5], [1,2,3], [4], [5,2,0], [0,2,5], [1,2,3], [4], [5,2,0]"
  expect edges_of(loose) == "0-2 (0f, 3b, 4f, 7b), 1-2 (1f, 5f), 2-3 (1f, 5f), 2-5 (0f, 3b, 4f, 7b)"
}
