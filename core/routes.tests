import random
import ../tests/drawings { Style, dotted_drawing, drawing }
import ../tests/model

fn expect_model_agrees(segments: [Segment], vertices: [Point]) {
  expected = segments.map(segment => model.route_of(segment, vertices))
  for strip_size in [1, 7, 1000] {
    for patience in [0, 1, 1000] {
      routes = find_routes(segments, vertices, Tuning { strip_size, patience })
      for k, route in expected { expect routes.group(k) == route }
    }
  }
}

test "the routes are the model's, however the plane is cut" (style: Style, seed: Int) {
  segments = drawing(style, seed, 25)
  expect_model_agrees(segments, model.vertices_of(segments))
}

test "every segment in a small square of vertices has the model's route, in any corner of the plane" {
  (left, bottom) = (each(-(1 << 31), -2, (1 << 31) - 5), each(-(1 << 31), (1 << 31) - 4))
  square = List.filled_by(20, k => Point { x: i32(left + k / 4), y: i32(bottom + k % 4) })
  expect_model_agrees(square.flat_map(start => square.map(end => Segment { start, end })), square)
}

test "long lines reach or miss the corner of a cell by a hair" (seed: Int) {
  // Each passes (1/2, 1/2), or as near to it as 2^-31.
  var rng = random.new(seed)
  lines = List.filled_by(8, _ => {
    (far, other) = (i32(rng.between(1, (1 << 31) - 4)), i32(rng.between(-1, 1)))
    (x0, y0, x1, y1) = (-far, -far - 1, far + 1 + other, far + 2 + other)
    if rng.below(2) == 0 { Segment(x0, y0, x1, y1) } else { Segment(1 - x0, y0, 1 - x1, y1) }
  })

  dots = [Segment(0, 0, 0, 0), Segment(0, 1, 0, 1), Segment(1, 0, 1, 0), Segment(1, 1, 1, 1)]
  expect_model_agrees(lines + dots, model.vertices_of(lines + dots))
}

// Wants two vertices in three, and reaches only those that are exactly on a piece.
data NarrowRouter {}

NarrowRouter is Router {
  fn wants(self, number: Int) -> Bool { number % 3 != 0 }

  fn reaches(self, piece: Piece, vertex: Point) -> Bool { model.is_on(piece.segment, vertex) }

  fn passes_below(self, piece: Piece, vertex: Point) -> Bool {
    model.side(piece.segment, vertex) < 0
  }

  fn passes_above(self, piece: Piece, vertex: Point) -> Bool {
    model.side(piece.segment, vertex) > 0
  }
}

test "a search can be for some of the vertices, and narrower than their cells" (
  style: Style,
  seed: Int,
) {
  segments = dotted_drawing(style, seed, 8)
  vertices = model.vertices_of(segments)
  for patience in [0, 1000] {
    found = NarrowRouter {}.routes(segments, vertices, Tuning { patience })
    for id, segment in segments {
      route = model.route_of(segment, vertices)
      expect found.group(id) == route.filter(k => k % 3 != 0 and model.is_on(segment, vertices[k]))
    }
  }
}
