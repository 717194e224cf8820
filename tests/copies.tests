// Networks of drawings in which segments are repeated.

import crossings { Dots, Segment, network }
import ./drawings { Style, copied_drawing }
import ./network_helpers { edges_as_text, expect_model_agrees, routes_as_text, vertices_as_text }

test "overlaps and copies merge" {
  net = network([Segment(0, 0, 6, 0), Segment(9, 0, 3, 0), Segment(0, 0, 6, 0)])
  expect vertices_as_text(net) == "(0,0), (3,0), (6,0), (9,0)"
  expect routes_as_text(net) == "[0,1,2], [3,2,1], [0,1,2]"
  expect edges_as_text(net) == "0-1 (0f, 2f), 1-2 (0f, 1b, 2f), 2-3 (1b)"
}

test "copies of a loose dot split an edge once" {
  net = network([Segment(0, 0, 10, 0), Segment(4, 0, 4, 0), Segment(4, 0, 4, 0)], dots: :loose)
  expect vertices_as_text(net) == "(0,0), (4,0), (10,0)"
  expect routes_as_text(net) == "[0,1,2], [1], [1]"
  expect edges_as_text(net) == "0-1 (0f), 1-2 (0f)"
}

// test/network.sh runs the next three with a million copies.
test "each copy of a dot has its own route" {
  net = network([Segment(0, 0, 10, 1)] + List.filled(3, Segment(4, 0, 4, 0)))
  expect vertices_as_text(net) == "(0,0), (4,0), (10,1)"
  expect routes_as_text(net) == "[0,1,2], [1], [1], [1]"
  expect edges_as_text(net) == "0-1 (0f), 1-2 (0f)"
}

test "each copy of a line is a source, in its own direction" {
  trip = [Segment(0, 0, 10, 1), Segment(10, 1, 0, 0)]
  net = network(trip[..] + trip, each(Dots.all))
  expect vertices_as_text(net) == "(0,0), (10,1)"
  expect routes_as_text(net) == "[0,1], [1,0], [0,1], [1,0]"
  expect edges_as_text(net) == "0-1 (0f, 1b, 2f, 3b)"
}

test "copies that cross copies make one vertex" {
  four = [Segment(0, 0, 10, 1), Segment(1, -1, 2, 1), Segment(4, 0, 4, 0), Segment(10, 1, 0, 0)]
  net = network(four[..] + four)
  expect vertices_as_text(net) == "(0,0), (1,-1), (2,0), (2,1), (4,0), (10,1)"
  expect routes_as_text(net)
    == "[0,2,4,5], [1,2,3], [4], [5,4,2,0], [0,2,4,5], [1,2,3], [4], [5,4,2,0]"
  expect edges_as_text(net)
    == "0-2 (0f, 3b, 4f, 7b), 1-2 (1f, 5f), 2-3 (1f, 5f), 2-4 (0f, 3b, 4f, 7b), 4-5 (0f, 3b, 4f, 7b)"
  expect net.around(2) == [3, 2, 0, 1]

  loose = network(four[..] + four, dots: :loose)
  expect loose.vertices == net.vertices
  expect routes_as_text(loose) == "[0,2,5], [1,2,3], [4], [5,2,0], [0,2,5], [1,2,3], [4], [5,2,0]"
  expect edges_as_text(loose)
    == "0-2 (0f, 3b, 4f, 7b), 1-2 (1f, 5f), 2-3 (1f, 5f), 2-5 (0f, 3b, 4f, 7b)"
}

test "drawings full of copies give the model's network" (style: Style, dots: Dots, seed: Int) {
  segments = copied_drawing(style, seed, 6, 30)
  expect_model_agrees(segments, network(segments, dots), dots)
}
