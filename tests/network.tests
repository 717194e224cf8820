import crossings { Network, Segment, network }
import sim
import tasks
import ./drawings { Style, drawing }
import ./model

const low: i32 = -2_147_483_648
const high: i32 = 2_147_483_647

fn vertices_of(net: Network) -> Text { net.vertices.map(p => "({p.x},{p.y})").join(", ") }

fn routes_of(net: Network) -> Text {
  List.filled_by(net.segment_count, k => "{net.route(k)}".replace(" ", "")).join(", ")
}

test "a crossing goes to the whole point whose cell holds it" {
  net = network([Segment(0, 0, 10, 0), Segment(1, -1, 2, 1), Segment(7, 0, 7, 5)])
  expect vertices_of(net) == "(0,0), (1,-1), (2,0), (2,1), (7,0), (7,5), (10,0)"
  expect routes_of(net) == "[0,2,4,6], [1,2,3], [4,5]"
}

test "overlaps and copies merge" {
  net = network([Segment(0, 0, 6, 0), Segment(9, 0, 3, 0), Segment(0, 0, 6, 0)])
  expect vertices_of(net) == "(0,0), (3,0), (6,0), (9,0)"
  expect routes_of(net) == "[0,1,2], [3,2,1], [0,1,2]"
}

test "a segment bends to the vertex of one that it never meets" {
  net = network([Segment(0, 0, 10, 1), Segment(4, 0, 4, -3), Segment(6, 0, 6, -3)])
  expect vertices_of(net) == "(0,0), (4,-3), (4,0), (6,-3), (6,0), (10,1)"
  expect routes_of(net) == "[0,2,5], [2,1], [4,3]"
}

test "a corner is in the cell above it and to its right" {
  net = network([Segment(0, 1, 1, 0), Segment(0, 0, 0, 0), Segment(1, 1, 1, 1)])
  expect vertices_of(net) == "(0,0), (0,1), (1,0), (1,1)"
  expect routes_of(net) == "[1,3,2], [0], [3]"
}

test "segments that only touched share an edge when two crossings share a cell" {
  net = network([Segment(0, 0, 10, 1), Segment(0, 0, 10, 0), Segment(3, -2, 3, 2)])
  expect vertices_of(net) == "(0,0), (3,-2), (3,0), (3,2), (10,0), (10,1)"
  expect routes_of(net) == "[0,2,5], [0,2,4], [1,2,3]"
}

test "the plane's diagonals cross in the cell of the origin" {
  net = network([Segment(low, low, high, high), Segment(low, high, high, low)])
  expect net.vertices.map(p => (p.x, p.y))
    == [(low, low), (low, high), (0, 0), (high, low), (high, high)]
  expect routes_of(net) == "[0,2,4], [1,2,3]"
}

test "no segments give an empty network" {
  net = network([])
  expect net.vertices.is_empty()
  sim.allow_panics(1)
  expect tasks.isolated(() => net.route(0).size) fails tasks.StopReport { .. }
}

pub fn expect_model_agrees(segments: [Segment], net: Network) {
  vertices = model.vertices_of(segments)
  routes = segments.map(segment => model.route_of(segment, vertices))
  expect net.vertices == vertices
  for k, route in routes { expect net.route(k) == route }
}

test "any segments give the model's network" (segments: List<Segment>) {
  expect_model_agrees(segments, network(segments))
}

test "awkward drawings give the model's network" (style: Style, seed: Int) {
  segments = drawing(style, seed, 25)
  expect_model_agrees(segments, network(segments))
}
