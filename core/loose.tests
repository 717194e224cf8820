import ../tests/drawings { Style, dotted_drawing }
import ../tests/model

test "the vertices are the model's, and so are the loose ones" (style: Style, seed: Int) {
  segments = dotted_drawing(style, seed, 8)
  (all, is_loose) = mark_vertices(segments)
  expect all == model.vertices_of(segments)

  expected = model.loose_vertices_of(segments)
  expect is_loose == all.map(vertex => expected.has(vertex))
}
