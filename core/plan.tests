import ../tests/drawings { Style, drawing }

test "strips cover the plane, and hold the segments that reach them" (style: Style, seed: Int) {
  segments = drawing(style, seed, 80)
  plan = Plan(segments, each(1, 10))
  var boundary = whole_plane.left, piece_count = 0
  for k, strip in plan.strips {
    expect boundary == strip.left < strip.right
    boundary = strip.right

    reaching = List.filled_by(segments.size, id => u32(id)).filter(id => {
      (x0, x1) = (segments[id].start.x, segments[id].end.x)
      min(x0, x1) < strip.right and max(x0, x1) >= strip.left
    })

    expect plan.ids_in(k).sorted() == reaching
    piece_count += reaching.size
  }

  expect boundary == whole_plane.right
  expect piece_count <= 2 * segments.size
}

test "strips hold similar amounts, however unevenly the segments are spread" {
  segments = List.filled_by(1000, k => Segment(i32(k * k * k), 0, i32(k * k * k), 9))
  plan = Plan(segments, 100)
  expect List.filled_by(plan.strips.size, k => plan.ids_in(k).size) == List.filled(10, 100)
}
