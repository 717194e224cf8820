// Times the package on a large drawing. It prints what it found, with a checksum that depends on
// the order, and logs the time. It panics if a spot check of the list fails.

import crossings { CutPoints, ExactPoint, Intersection, Segment }
import ./shapes { Shape }

type Checksum { value: u64 = 0 }

fn Checksum.add(edit self, n: i128) {
  @value = (@value.rotate_left(23) ^ u64.wrap(n) ^ u64.wrap(n >> 64)) *% 0x9e37_79b9_7f4a_7c15
}

fn Checksum.add_point(edit self, point: ExactPoint) {
  for n in [point.x, point.y, point.denominator] { @add(n) }
}

fn summary(found: [Intersection]) -> Text {
  var checksum = Checksum {}, crosses = 0, touches = 0, overlaps = 0
  for each in found {
    checksum.add(each.first)
    checksum.add(each.second)
    match each.meeting {
      :cross(point) => {
        crosses += 1
        checksum.add_point(point)
      }
      :touch(point) => {
        touches += 1
        checksum.add_point(ExactPoint.of(point))
      }
      :overlap(stretch) => {
        overlaps += 1
        checksum.add_point(ExactPoint.of(stretch.start))
        checksum.add_point(ExactPoint.of(stretch.end))
      }
    }
  }

  "{crosses} crossings, {touches} touches, {overlaps} overlaps, checksum {checksum.value.hex(16)}"
}

fn cuts_summary(cuts: CutPoints, segment_count: Size) -> Text {
  var checksum = Checksum {}, count = 0
  for segment in 0..segment_count {
    count += cuts.along(segment).size
    checksum.add(count)
    for point in cuts.along(segment) { checksum.add_point(point) }
  }

  "{count} cut points, checksum {checksum.value.hex(16)}"
}

// Tries some of the segments against every later one, and compares that with the list.
fn spot_check(segments: [Segment], found: [Intersection]) {
  for first in 0..segments.size by segments.size / 25 + 1 {
    var expected = List<Intersection>()
    for second in first + 1..segments.size {
      if crossings.meeting(segments[first], segments[second]) is some(meeting) {
        expected.push(Intersection { first: u32(first), second: u32(second), meeting })
      }
    }

    start = found.partition_point(each => each.first < first)
    end = found.partition_point(each => each.first <= first)
    if found[start..end] != expected { panic("the list is wrong for segment {first}") }
  }
}

fn run(segments: [Segment]) {
  start = Clock.monotonic()
  found = crossings.intersections(segments)
  Log.line("intersections: {(Clock.monotonic() - start).ms()} ms")
  Console.print(summary(found))
  spot_check(segments, found)

  cuts_start = Clock.monotonic()
  cuts = crossings.cut_points(segments, found)
  Log.line("cut points: {(Clock.monotonic() - cuts_start).ms()} ms")
  Console.print(cuts_summary(cuts, segments.size))
}

fn main() -> u8 {
  if Env.args() is [name, count]
      and Shape.all.first_where(shape => "{name}" == shape.name) is some(shape)
      and count.to_int() is some(size)
      and 0 <= size <= 40_000_000 {
    run(shapes.draw(shape, size))
    return 0
  }

  Log.line("usage: bench SHAPE SEGMENTS, with a shape from shapes.stet and up to 40000000 segments")
  2
}
