import ../tests/drawings { Style, drawing }
import ../tests/model
import ./listing { list_intersections }

fn expect_model_agrees(segments: [Segment]) {
  expected = model.all_common(segments)
  for strip_size in [1, 7, 1000] {
    for patience in [0, 2, 1000] {
      found = list_intersections(segments, find_pairs(segments, Tuning { strip_size, patience }))
      expect model.all_common_of(found) == expected
    }
  }
}

test "each pair is found once, however the plane is cut" (style: Style, seed: Int) {
  expect_model_agrees(drawing(style, seed, 50))
}

test "each pair is found once when a sweep gives up partway" {
  segments = drawing(each(Style.all), 1, 250)
  found = list_intersections(segments, find_pairs(segments, Tuning { patience: 1 }))
  expect model.all_common_of(found) == model.all_common(segments)
}

test "pairs that meet on a boundary are found once" {
  // Short strokes put a boundary at x = 10, where the others cross, touch and overlap.
  var segments = List.filled_by(21, x => Segment(i32(x), 50, i32(x), 51))
  segments.extend([
    Segment(9, 0, 11, 2),
    Segment(9, 2, 11, 0),
    Segment(10, -5, 10, 5),
    Segment(10, 1, 10, 9),
    Segment(8, 1, 10, 1),
    Segment(10, 1, 12, 3),
  ])

  expect Plan(segments, 1).strips.any(strip => strip.left == 10)
  expect_model_agrees(segments)
}
