// Use this to check the answers of `intersections` and `cut_points` on a large drawing, as
// test/threads.sh and test/growth.sh do. To time them, use load.stet, which takes several rounds.
//
// It prints what it found, with checksums that depend on the order, and logs the time of its one
// round. It panics if a spot check of the list fails.

import crossings { CutPoints, ExactPoint, Intersection, Segment }
import ./checksum { Checksum }
import ./shapes

fn add_point(edit sum: Checksum, point: ExactPoint) {
  for n in [point.x, point.y, point.denominator] { sum.add(u64.wrap(n) ^ u64.wrap(n >> 64)) }
}

fn summary(found: [Intersection]) -> Text {
  var sum = Checksum {}, crosses = 0, touches = 0, overlaps = 0
  for each in found {
    sum.add(each.first)
    sum.add(each.second)
    match each.meeting {
      :cross(point) => {
        crosses += 1
        add_point(edit sum, point)
      }
      :touch(point) => {
        touches += 1
        add_point(edit sum, ExactPoint.of(point))
      }
      :overlap(stretch) => {
        overlaps += 1
        add_point(edit sum, ExactPoint.of(stretch.start))
        add_point(edit sum, ExactPoint.of(stretch.end))
      }
    }
  }

  "{crosses} crossings, {touches} touches, {overlaps} overlaps, checksum {sum}"
}

fn cuts_summary(cuts: CutPoints, segment_count: Size) -> Text {
  var sum = Checksum {}, count = 0
  for segment in 0..segment_count {
    count += cuts.along(segment).size
    sum.add(u64(count))
    for point in cuts.along(segment) { add_point(edit sum, point) }
  }

  "{count} cut points, checksum {sum}"
}

// Tries some of the segments against every later one, and compares that with the list.
fn spot_check(segments: [Segment], found: [Intersection]) {
  for first in 0..segments.size by segments.size / 25 + 1 {
    var expected = List<Intersection>()
    for second in first + 1..segments.size {
      if crossings.meeting(segments[first], segments[second]) is some(meeting) {
        expected.push(Intersection { first: u32(first), second: u32(second), meeting })
      }
    }

    start = found.partition_point(each => each.first < first)
    end = found.partition_point(each => each.first <= first)
    if found[start..end] != expected { panic("the list is wrong for segment {first}") }
  }
}

fn run(segments: [Segment]) {
  start = Clock.monotonic()
  found = crossings.intersections(segments)
  Log.line("intersections: {(Clock.monotonic() - start).ms()} ms")
  Console.print(summary(found))
  spot_check(segments, found)

  cuts_start = Clock.monotonic()
  cuts = crossings.cut_points(segments, found)
  Log.line("cut points: {(Clock.monotonic() - cuts_start).ms()} ms")
  Console.print(cuts_summary(cuts, segments.size))
}

fn main() -> u8 {
  if Env.args() is [name, count] and shapes.draw_named("{name}", "{count}") is some(segments) {
    run(segments)
    return 0
  }

  Log.line("usage: bench SHAPE SEGMENTS, as in `bench map 8000000`")
  shapes.log_usage()
  2
}
