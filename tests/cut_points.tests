import crossings { Intersection, Point, Segment, cut_points, intersections }
import random
import ./drawings { Style, drawing }
import ./model

fn cuts_as_text(segments: [Segment]) -> List<Text> {
  cuts = cut_points(segments, intersections(segments))
  List.filled_by(segments.size, k => cuts.along(k).map(point => "{point}").join(" "))
}

fn expect_model_agrees(segments: [Segment], found: [Intersection]) {
  cuts = cut_points(segments, found)
  for k, segment in segments {
    expect cuts.along(k).map(model.place_of) == model.cut_places(segment, segments)
  }
}

test "cut points run from a segment's start to its end, once each and without its ends" {
  segments = [
    Segment(10, 0, 0, 0),
    Segment(1, -1, 2, 1),
    Segment(2, -1, 1, 1),
    Segment(8, 0, 8, 5),
    Segment(4, 0, 6, 0),
    Segment(9, 0, 20, 0),
    Segment(0, 0, 0, 5),
  ]

  expect cuts_as_text(segments)[0] == "(9, 0) (8, 0) (6, 0) (4, 0) (3/2, 0)"
}

test "a crossing is the one cut point of each of its segments" {
  segments = [Segment(0, 0, 3, 2), Segment(0, 1, 3, -3)]
  [only] = intersections(segments) else panic("there's one pair")
  :cross(point) = only.meeting else panic("they cross")
  expect model.place_of(point) == (3, 2, 6) and "{point}" == "(1/2, 1/3)"

  cuts = cut_points(segments, [only])
  expect cuts.along(0) == [point] and cuts.along(1) == [point]
}

test "a dot cuts a line unless it's at an end, and is never cut itself" {
  segments = [Segment(0, 0, 10, 5), Segment(4, 2, 4, 2), Segment(0, 0, 0, 0)]
  expect model.all_common_of(intersections(segments))
    == [(0, 1, :touch(Point { x: 4, y: 2 })), (0, 2, :touch(Point { x: 0, y: 0 }))]
  expect cuts_as_text(segments) == ["(4, 2)", "", ""]
}

test "overlaps cut a segment where they begin and end, whichever way it points" {
  segments = [Segment(0, 10, 0, 0), Segment(0, 2, 0, 6), Segment(0, 4, 0, 12)]
  expect intersections(segments).map(each => (each.first, each.second, each.meeting)) == [
    (0, 1, :overlap(Segment(0, 2, 0, 6))),
    (0, 2, :overlap(Segment(0, 4, 0, 10))),
    (1, 2, :overlap(Segment(0, 4, 0, 6))),
  ]

  expect cuts_as_text(segments) == ["(0, 6) (0, 4) (0, 2)", "(0, 4)", "(0, 6) (0, 10)"]
}

test "an intersection that the caller leaves out makes no cut" {
  segments = [Segment(0, 0, 0, 9), Segment(-1, 1, 1, 1), Segment(-1, 2, 1, 2)]
  cuts = cut_points(segments, intersections(segments).filter(each => each.second != 1))
  expect cuts.along(0).map(model.place_of) == [(0, 2, 1)]
  expect cuts.along(1).is_empty()
}

expect cut_points([], []).segment_count == 0

test "awkward drawings are cut where the model says" (style: Style, seed: Int) {
  segments = drawing(style, seed, 25)
  expect_model_agrees(segments, intersections(segments))
}

test "cuts that no float could tell apart are in order" {
  // These cross the first segment at x = 1000 + 1 / height, which are about 2^-62 apart.
  heights = [5, 2, 7, 1, 4, 2].map(k => i32(0x7fff_fff0 + k))
  across = heights.map(height => Segment(1000, -1, 1001, height))
  segments = [each(Segment(0, 0, 2000, 0), Segment(2000, 0, 0, 0))] + across
  expect_model_agrees(segments, intersections(segments))
}

test "each segment of a long list gets its own cuts" {
  // Each vertical stroke crosses just the first segment.
  strokes = List.filled_by(2500, k => Segment(i32(k), -1, i32(k), 1))
  segments = [Segment(-1, 0, 2500, 0)] + strokes
  cuts = cut_points(segments, intersections(segments))
  expect cuts.along(0).map(model.place_of) == List.filled_by(2500, k => (i128(k), i128(0), i128(1)))
  for k in 0..2500 {
    expect cuts.along(k + 1).map(model.place_of) == [(i128(k), 0, 1)]
  }
}

test "cuts that are a step or less apart are in order, far from the origin" (seed: Int) {
  var rng = random.new(seed)
  x = i32(rng.between(1 << 30, (1 << 31) - 3))
  across = List.filled_by(12, _ => {
    Segment(x, -i32(rng.between(1, 3)), x + 1, i32(rng.between(1, 1 << rng.between(14, 24))))
  })

  for cut in [Segment(x, 0, x + 1, 0), Segment(x + 2, 0, -x, 0)] {
    segments = [cut] + across
    expect_model_agrees(segments, intersections(segments))
  }
}

test "the intersections may be given in any order, and more than once" {
  segments = drawing(each(Style.all), 1, 25)
  found = intersections(segments)
  expect_model_agrees(segments, found.reversed() + found)
}
