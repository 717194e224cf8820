import ../tests/model

test "a small map and a small illustration give what trying every pair does" {
  var rng = random.new(1)
  segments = if each(true, false) { map(edit rng, 400) } else { illustration(edit rng, 400) }
  found = crossings.intersections(segments)
  expect model.all_common_of(found) == model.all_common(segments)

  cuts = crossings.cut_points(segments, found)
  for k, segment in segments {
    expect cuts.along(k).map(model.place_of) == model.cut_places(segment, segments)
  }
}
