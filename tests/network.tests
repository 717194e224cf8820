// Networks whose dots are attached, as they are by default.

import crossings { Segment, network }
import ./drawings { Style, drawing }
import ./network_helpers { edges_as_text, expect_model_agrees, routes_as_text, vertices_as_text }

const low: i32 = -2_147_483_648
const high: i32 = 2_147_483_647

test "a crossing goes to the whole point whose cell holds it" {
  net = network([Segment(0, 0, 10, 0), Segment(1, -1, 2, 1), Segment(7, 0, 7, 5)])
  expect vertices_as_text(net) == "(0,0), (1,-1), (2,0), (2,1), (7,0), (7,5), (10,0)"
  expect routes_as_text(net) == "[0,2,4,6], [1,2,3], [4,5]"
  expect edges_as_text(net) == "0-2 (0f), 1-2 (1f), 2-3 (1f), 2-4 (0f), 4-5 (2f), 4-6 (0f)"
  expect net.around(2) == [3, 2, 0, 1] and net.around(4) == [5, 4, 3]
}

test "two triangles that share a side have one edge there" {
  lower = [Segment(0, 0, 4, 0), Segment(4, 0, 0, 4), Segment(0, 4, 0, 0)]
  upper = [Segment(4, 0, 4, 4), Segment(4, 4, 0, 4), Segment(0, 4, 4, 0)]
  net = network(lower[..] + upper)
  expect vertices_as_text(net) == "(0,0), (0,4), (4,0), (4,4)"
  expect routes_as_text(net) == "[0,2], [2,1], [1,0], [2,3], [3,1], [1,2]"
  expect edges_as_text(net) == "0-1 (2b), 0-2 (0f), 1-2 (1b, 5f), 1-3 (4b), 2-3 (3f)"
  expect net.around(0) == [1, 0] and net.around(1) == [3, 0, 2]
  expect net.around(2) == [4, 2, 1] and net.around(3) == [3, 4]
}

test "close parallels share an edge, though they never meet" {
  segments = [Segment(0, 0, 1, 10), Segment(0, 1, 1, 11)]
  expect crossings.intersections(segments).is_empty()

  net = network(segments)
  expect vertices_as_text(net) == "(0,0), (0,1), (1,10), (1,11)"
  expect routes_as_text(net) == "[0,1,2], [1,2,3]"
  expect edges_as_text(net) == "0-1 (0f), 1-2 (0f, 1f), 2-3 (1f)"
}

test "a segment bends to the vertex of one that it never meets" {
  net = network([Segment(0, 0, 10, 1), Segment(4, 0, 4, -3), Segment(6, 0, 6, -3)])
  expect vertices_as_text(net) == "(0,0), (4,-3), (4,0), (6,-3), (6,0), (10,1)"
  expect routes_as_text(net) == "[0,2,5], [2,1], [4,3]"
  expect edges_as_text(net) == "0-2 (0f), 1-2 (1b), 2-5 (0f), 3-4 (2b)"
}

test "a corner is in the cell above it and to its right" {
  net = network([Segment(0, 1, 1, 0), Segment(0, 0, 0, 0), Segment(1, 1, 1, 1)])
  expect vertices_as_text(net) == "(0,0), (0,1), (1,0), (1,1)"
  expect routes_as_text(net) == "[1,3,2], [0], [3]"
  expect edges_as_text(net) == "1-3 (0f), 2-3 (0b)"
  expect net.around(0).is_empty() and net.around(3) == [0, 1]
}

test "segments that only touched share an edge when two crossings share a cell" {
  net = network([Segment(0, 0, 10, 1), Segment(0, 0, 10, 0), Segment(3, -2, 3, 2)])
  expect vertices_as_text(net) == "(0,0), (3,-2), (3,0), (3,2), (10,0), (10,1)"
  expect routes_as_text(net) == "[0,2,5], [0,2,4], [1,2,3]"
  expect edges_as_text(net) == "0-2 (0f, 1f), 1-2 (2f), 2-3 (2f), 2-4 (1f), 2-5 (0f)"
  expect net.around(2) == [3, 4, 2, 0, 1]
}

test "the plane's diagonals cross in the cell of the origin" {
  net = network([Segment(low, low, high, high), Segment(low, high, high, low)])
  expect net.vertices.map(p => (p.x, p.y))
    == [(low, low), (low, high), (0, 0), (high, low), (high, high)]
  expect routes_as_text(net) == "[0,2,4], [1,2,3]"
  expect edges_as_text(net) == "0-2 (0f), 1-2 (1f), 2-3 (1f), 2-4 (0f)"
  expect net.around(2) == [3, 1, 0, 2]
}

test "no segments give an empty network" {
  net = network([])
  expect net.vertices.is_empty() and net.edges.is_empty()
}

test "edges as long as the plane are in order, even at nearly the same angle" {
  tips = [(high, high - 2), (high - 2, high), (high, high), (low, high), (high, low)]
  net = network(tips.map(((x, y)) => Segment(low, low, x, y)))
  expect net.around(0) == [2, 3, 4, 1, 0]
}

test "cleaning a network's own edges can bend them further" {
  once = network([Segment(0, 0, 10, 1), Segment(4, 0, 4, -3), Segment(6, 0, 6, -3)])
  twice = network(once.edges.map(edge => {
    Segment { start: once.vertices[edge.first], end: once.vertices[edge.second] }
  }))

  expect twice.vertices == once.vertices
  expect routes_as_text(twice) == "[0,2], [1,2], [2,4,5], [3,4]"
}

test "any segments give the model's network" (segments: List<Segment>) {
  expect_model_agrees(segments, network(segments))
}

test "awkward drawings give the model's network" (style: Style, seed: Int) {
  segments = drawing(style, seed, 25)
  expect_model_agrees(segments, network(segments))
}
