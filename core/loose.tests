import random
import ../tests/drawings { Style, dotted_drawing }
import ../tests/model

test "the vertices are the model's, and so are the loose ones" (style: Style, seed: Int) {
  segments = dotted_drawing(style, seed, 8)
  marked = mark_vertices(segments)
  expect marked.points == model.vertices_of(segments)

  expected = model.loose_vertices_of(segments)
  expect marked.is_loose == marked.points.map(vertex => expected.has(vertex))
}

fn expect_model_agrees(segments: [Segment]) {
  marked = mark_vertices(segments)
  expected = model.loose_routes_of(segments)
  for strip_size in [1, 7, 1000] {
    for patience in [0, 1, 1000] {
      found = find_loose_routes(segments, marked, Tuning { strip_size, patience })
      for k, route in expected { expect found.group(k) == route }
    }
  }
}

test "the routes are the model's, however the plane is cut" (style: Style, seed: Int) {
  expect_model_agrees(dotted_drawing(style, seed, 8))
}

test "lines over a full square of dots have the model's routes, in any corner of the plane" (
  seed: Int,
) {
  var rng = random.new(seed)
  corners = [-(1 << 31), -3, (1 << 31) - 7]
  (left, bottom) = (corners[rng.below(3)], corners[rng.below(3)])
  square = List.filled_by(49, k => Point { x: i32(left + k / 7), y: i32(bottom + k % 7) })
  lines = List.filled_by(rng.between(1, 9), _ => {
    Segment { start: square[rng.below(49)], end: square[rng.below(49)] }
  })

  expect_model_agrees(lines + square.map(place => Segment { start: place, end: place }))
}
