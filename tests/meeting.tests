import crossings { ExactPoint, Meeting, Point, Segment, meeting }
import random
import ./model

const least: i32 = -0x8000_0000
const most: i32 = 0x7fff_ffff

fn described(a: Segment, b: Segment) -> Text {
  match meeting(a, b) else return "apart" {
    :cross(point) => "cross {point}"
    :touch(point) => "touch {point}"
    :overlap(stretch) => "overlap {stretch.start} {stretch.end}"
  }
}

test described {
  Segment(0, 0, 4, 4), Segment(0, 4, 4, 0)     => "cross (2, 2)"
  Segment(0, 0, -3, 1), Segment(-1, -1, -1, 1) => "cross (-1, 1/3)"
  Segment(0, 0, 4, 0), Segment(2, 0, 2, 5)     => "touch (2, 0)"
  Segment(0, 0, 4, 0), Segment(4, 0, 9, 0)     => "touch (4, 0)"
  Segment(0, 0, 4, 4), Segment(1, 1, 1, 1)     => "touch (1, 1)"
  Segment(1, 1, 1, 1), Segment(1, 1, 1, 1)     => "touch (1, 1)"
  Segment(6, 0, 0, 6), Segment(4, 2, 9, -3)    => "overlap (4, 2) (6, 0)"
  Segment(0, 9, 0, 0), Segment(0, 5, 0, 3)     => "overlap (0, 3) (0, 5)"
  Segment(0, 0, 4, 0), Segment(5, 0, 9, 0)     => "apart"
  Segment(0, 0, 4, 4), Segment(0, 1, 4, 5)     => "apart"
}

test "the nearest possible miss is told from a crossing" {
  // This line passes 1 / (2^32 - 1) above the point (most - 1, most - 2).
  long = Segment(least, least, most, most - 1)
  expect meeting(long, Segment(most - 1, most - 2, most, least)) is none
  expect meeting(long, Segment(most - 1, most - 2, least, most)) is some(:cross(_))
}

test "a crossing at a whole point equals that point" {
  center = ExactPoint.of(Point { x: 2, y: 3 })
  expect meeting(Segment(0, 0, 4, 6), Segment(-4, 6, 8, 0)) == :cross(center)
  expect center.to_floats() == (2.0, 3.0)
}

fn expect_model_agrees(a: Segment, b: Segment) {
  found = meeting(a, b)
  expect found.map(model.common_of) == model.common(a, b)
  expect meeting(b, a) == found
  if found is some(:cross(point)) {
    expect model.is_on_line(a, point) and model.is_on_line(b, point)
    expect point.to_floats() == model.nearest_floats(point)
  }
}

test "every two segments on a grid meet as the model says" {
  lines: List<i32> = each([-1, 0, 1, 2], [least, least + 1, most - 1, most])
  points = lines.flat_map(x => lines.map(y => Point { x, y }))
  segments = points.flat_map(start => points.map(end => Segment { start, end }))
  for i, a in segments {
    for b in segments[i..] { expect_model_agrees(a, b) }
  }
}

test "random segments of every size meet as the model says" (seed: Int) {
  var rng = random.new(seed)
  for bits in 1..=31 {
    [a, b] = List.filled_by(2, _ => {
      c = List.filled_by(4, _ => i32(rng.between(-(1 << bits), (1 << bits) - 1)))
      Segment(c[0], c[1], c[2], c[3])
    }) else panic("two were made")

    expect_model_agrees(a, b)
  }
}

test "a crossing on a level line is still on it as floats" {
  y: i32 = 108_080_950
  level = Segment(-(1 << 28), y, 1 << 28, y)
  other = Segment(108_580_682, -(1 << 28), -246_199_268, 268_435_430)
  some(:cross(point)) = meeting(level, other) else panic("they cross")
  expect point.to_floats().1 == F64(y)
}
