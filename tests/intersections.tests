import crossings { Intersection, Point, Segment, intersections }
import ./drawings { Style, drawing }
import ./model

expect intersections([]).is_empty()
expect intersections([Segment(0, 0, 1, 1)]).is_empty()

test "pairs are listed by their first segment, and then by their second" {
  triangle = [Segment(9, 9, 5, 0), Segment(5, 0, 0, 9), Segment(0, 9, 9, 9)]
  expect intersections(triangle) == [
    Intersection { first: 0, second: 1, meeting: :touch(Point { x: 5, y: 0 }) },
    Intersection { first: 0, second: 2, meeting: :touch(Point { x: 9, y: 9 }) },
    Intersection { first: 1, second: 2, meeting: :touch(Point { x: 0, y: 9 }) },
  ]
}

fn expect_model_agrees(segments: [Segment]) {
  expect model.all_common_of(intersections(segments)) == model.all_common(segments)
}

test "any segments give what trying every pair does" (segments: List<Segment>) {
  expect_model_agrees(segments)
}

test "awkward drawings give what trying every pair does" (style: Style, seed: Int) {
  expect_model_agrees(drawing(style, seed, 60))
}

test "a grid with more crossings than a batch holds has them all, in order" {
  level = List.filled_by(190, k => Segment(-1, i32(k), 200, i32(k)))
  upright = List.filled_by(190, k => Segment(i32(k), -1, i32(k), 200))
  found = model.all_common_of(intersections(level + upright))
  expect found.size == 190 * 190
  for at, (first, second, common) in found {
    expect (first, second) == (at / 190, 190 + at % 190)
    expect common == :cross((at % 190, at / 190, 1))
  }
}

test "an overlap is found, though rounding puts one segment well to the side of the other" {
  // This was the worst of 300 million random tries. It uses an eighteenth of the tolerance.
  a = Segment(0, 0, 284_107_824, 278_188_911)
  b = Segment(283_384_272, 277_480_433, 544_724_064, 533_375_646)
  stretch = Segment { start: b.start, end: a.end }
  expect intersections([a, b]) == [Intersection { first: 0, second: 1, meeting: :overlap(stretch) }]
}

test "every pair of copies is listed" {
  (line, dot) = (Segment(0, 0, 10, 0), Segment(4, 0, 4, 0))
  found = intersections([line, Segment(10, 0, 0, 0), dot, dot])
  expect found.map(each => (each.first, each.second))
    == [(0, 1), (0, 2), (0, 3), (1, 2), (1, 3), (2, 3)]
  expect found[0].meeting == :overlap(line)
  expect found[1..].all(each => each.meeting == :touch(dot.start))
}
