// Use this to time `intersections` and `cut_points`, and main.stet to check their answers.
//
// It's an ordinary caller, which finds all of a drawing's intersections and cut points and reads
// every one, several times over. It prints a checksum, and logs the median time of each part.

import crossings { CutPoints, ExactPoint, Intersection, Point, Segment }
import ./shapes

type Part = intersections | cut_points | reading

fn main() -> u8 {
  if Env.args() is [name, count, repeats]
      and repeats.to_int() is some(round_count)
      and round_count > 0
      and shapes.draw_named("{name}", "{count}") is some(segments) {
    rounds = List.filled_by(round_count, _ => run_round(segments))
    if rounds.any(round => round.summary != rounds[0].summary) { panic("the rounds differ") }
    Console.print(rounds[0].summary)
    for k, part in Part.all {
      Log.line("{part.name}: {rounds.map(round => round.times[k]).sorted()[round_count / 2]}")
    }

    return 0
  }

  Log.line("usage: load SHAPE SEGMENTS ROUNDS, as in `load map 8000000 10`")
  shapes.log_usage()
  2
}

data Round { summary: Text, times: [Duration; 3] }

fn run_round(segments: [Segment]) -> Round {
  start = Clock.monotonic()
  found = crossings.intersections(segments)
  searched = Clock.monotonic()
  cuts = crossings.cut_points(segments, found)
  cut = Clock.monotonic()
  (cut_count, cut_sum) = read_cuts(cuts)
  Round {
    summary: "{found.size} intersections ({read_intersections(found).hex(16)}), {cut_count} cut points ({cut_sum.hex(16)})",
    times: [searched - start, cut - searched, Clock.monotonic() - cut],
  }
}

fn read_intersections(found: [Intersection]) -> u64 {
  var sum: u64 = 0
  for each in found {
    place = match each.meeting {
      :cross(point) => exact_sum(point)
      :touch(point) => whole_sum(point)
      :overlap(stretch) => whole_sum(stretch.start) +% 3 *% whole_sum(stretch.end)
    }

    sum = sum *% 3 +% (place +% u64(each.first) +% u64(each.second) * 5)
  }

  sum
}

fn read_cuts(cuts: CutPoints) -> (Int, u64) {
  var count = 0, sum: u64 = 0
  for segment in 0..cuts.segment_count {
    for point in cuts.along(segment) {
      count += 1
      sum = sum *% 3 +% (exact_sum(point) +% u64(segment))
    }
  }

  (count, sum)
}

fn exact_sum(point: ExactPoint) -> u64 {
  u64.wrap(point.x) +% 3 *% u64.wrap(point.y) +% 5 *% u64.wrap(point.denominator)
}

fn whole_sum(point: Point) -> u64 { u64.wrap(point.x) +% 9 *% u64.wrap(point.y) }
