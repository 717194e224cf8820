// Networks whose dots are left loose.

import crossings { Segment, network }
import ./drawings { Style, dotted_drawing }
import ./network_helpers { edges_as_text, expect_model_agrees, routes_as_text, vertices_as_text }

test "a line bends to a dot, unless the dots are loose" {
  segments = [Segment(0, 0, 10, 1), Segment(4, 0, 4, 0)]
  net = network(segments, dots: :loose)
  expect vertices_as_text(net) == "(0,0), (4,0), (10,1)"
  expect routes_as_text(net) == "[0,2], [1]"
  expect edges_as_text(net) == "0-2 (0f)"
  expect net.around(1).is_empty()
  expect routes_as_text(network(segments)) == "[0,1,2], [1]"
}

test "a line passes the corner of a loose dot's cell" {
  net = network([Segment(0, 1, 1, 0), Segment(0, 0, 0, 0), Segment(1, 1, 1, 1)], dots: :loose)
  expect vertices_as_text(net) == "(0,0), (0,1), (1,0), (1,1)"
  expect routes_as_text(net) == "[1,2], [0], [3]"
  expect edges_as_text(net) == "1-2 (0f)"
}

test "a dot where a line ends isn't loose" {
  net = network([Segment(0, 0, 10, 1), Segment(4, 0, 4, 0), Segment(4, 0, 4, -3)], dots: :loose)
  expect vertices_as_text(net) == "(0,0), (4,-3), (4,0), (10,1)"
  expect routes_as_text(net) == "[0,2,3], [2], [2,1]"
  expect edges_as_text(net) == "0-2 (0f), 1-2 (2b), 2-3 (0f)"
  expect net.around(2) == [2, 0, 1]
}

test "a dot whose cell holds a crossing isn't loose" {
  net = network([Segment(0, 0, 10, 1), Segment(1, -1, 2, 1), Segment(2, 0, 2, 0)], dots: :loose)
  expect vertices_as_text(net) == "(0,0), (1,-1), (2,0), (2,1), (10,1)"
  expect routes_as_text(net) == "[0,2,4], [1,2,3], [2]"
  expect edges_as_text(net) == "0-2 (0f), 1-2 (1f), 2-3 (1f), 2-4 (0f)"
}

test "two dots in one place make one loose vertex" {
  dot = Segment(7, 1, 7, 1)
  segments = [Segment(0, 0, 10, 1), Segment(10, 1, 0, 0), dot, dot, Segment(3, -2, 3, 2)]
  net = network(segments, dots: :loose)
  expect vertices_as_text(net) == "(0,0), (3,-2), (3,0), (3,2), (7,1), (10,1)"
  expect routes_as_text(net) == "[0,2,5], [5,2,0], [4], [4], [1,2,3]"
  expect edges_as_text(net) == "0-2 (0f, 1b), 1-2 (4f), 2-3 (4f), 2-5 (0f, 1b)"
  expect net.around(2) == [3, 2, 0, 1] and net.around(4).is_empty()
}

test "there may be only loose dots, or nothing at all" {
  net = network([Segment(2, 2, 2, 2), Segment(1, 5, 1, 5)], dots: :loose)
  expect vertices_as_text(net) == "(1,5), (2,2)"
  expect routes_as_text(net) == "[1], [0]"
  expect net.edges.is_empty()
  expect network([], dots: :loose).vertices.is_empty()
}

test "a loose dot that's exactly on an edge splits it" {
  net = network([Segment(0, 0, 10, 0), Segment(4, 0, 4, 0), Segment(10, 0, 0, 0)], dots: :loose)
  expect routes_as_text(net) == "[0,1,2], [1], [2,1,0]"
  expect edges_as_text(net) == "0-1 (0f, 2b), 1-2 (0f, 2b)"
}

test "loose dots split an upright line in the order that it gets to them" {
  dots = [Segment(0, 3, 0, 3), Segment(0, 6, 0, 6), Segment(1, 5, 1, 5)]
  net = network([Segment(0, 9, 0, 0)] + dots, dots: :loose)
  expect vertices_as_text(net) == "(0,0), (0,3), (0,6), (0,9), (1,5)"
  expect routes_as_text(net) == "[3,2,1,0], [1], [2], [4]"
  expect edges_as_text(net) == "0-1 (0b), 1-2 (0b), 2-3 (0b)"
  expect net.around(4).is_empty()
}

test "it's the bent edge that a loose dot splits, and not the line as it was drawn" {
  // The line is bent to (2, 0). That takes it off (5, 1), and onto (1, 0) and (6, 1).
  dots = [Segment(1, 0, 1, 0), Segment(5, 1, 5, 1), Segment(6, 1, 6, 1)]
  net = network([Segment(0, 0, 10, 2), Segment(2, 0, 2, -3)] + dots, dots: :loose)
  expect vertices_as_text(net) == "(0,0), (1,0), (2,-3), (2,0), (5,1), (6,1), (10,2)"
  expect routes_as_text(net) == "[0,1,3,5,6], [3,2], [1], [4], [5]"
}

test "loose dots give the model's network" (style: Style, seed: Int) {
  segments = dotted_drawing(style, seed, 12)
  expect_model_agrees(segments, network(segments, dots: :loose), :loose)
}
