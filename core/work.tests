// Counts how many comparisons the search makes, which unlike its time is the same on any machine.

import crossings { Dots }
import random { Rng }
import ../tests/drawings { Style, copied_drawing }
import ./cell
import ./geometry { Point, Segment }
import ./height
import ./loose { MarkedVertices }
import ./routes { find_routes }
import ./row
import ./search { Tuning, find_pairs }

// How the long lines lie.
type Lines = overlapping | copies | two_bundles | parallel | through_a_point | at_random

// These make about one strip for each column, with all of the long lines in it.
const column_count = 60
const column_size = 40
const line_count = 36
const tuning = Tuning { strip_size: column_size, patience: 1 }

fn line(x0: Int, y0: Int, x1: Int, y1: Int) -> Segment {
  Segment(i32(x0), i32(y0), i32(x1), i32(y1))
}

fn long_lines(lines: Lines, width: Int, edit rng: Rng) -> List<Segment> {
  (lift, slope) = (rng.between(-200, 200), rng.between(-2, 2))
  List.filled_by(line_count, k => {
    (left, right) = (rng.between(-9, 2), width + rng.between(-2, 9))
    (height, rise) = match lines {
      :overlapping | :copies => (lift, slope)
      :two_bundles => (lift - k % 2 * width / 2, slope + k % 2)
      :parallel => (lift + k, slope)
      :through_a_point => (lift - k * (width / 2), k)
      :at_random => (rng.between(-200, 200), rng.between(-3, 3))
    }

    (x0, x1) = if lines is :copies { (0, width) } else { (left, right) }
    line(x0, height + x0 * rise, x1, height + x1 * rise)
  })
}

fn search_within(segments: [Segment], _limit: Int) {
  tested claim geometry.contact.calls.size + row.estimate.calls.size <= _limit

  _ = find_pairs(segments, tuning)
}

test "comparisons are in proportion to the segments and the pairs that meet" (
  lines: Lines,
  seed: Int,
) {
  var rng = random.new(seed)
  spacing = rng.between(1, 3)  // At 1, no strip has an end inside it.
  strokes = List.filled_by(column_count * column_size, k => {
    (x, y) = (k % column_count * spacing, k / column_count * 2)
    line(x, y, x + rng.below(spacing), y + 1)
  })

  segments = long_lines(lines, column_count * spacing, edit rng) + strokes
  search_within(segments, 4 * (segments.size + crossings.intersections(segments).size))
}

fn route_within(segments: [Segment], vertices: [Point], _limit: Int) {
  tested claim cell.passes_below.calls.size + height.height_at.calls.size <= _limit

  _ = find_routes(segments, vertices, tuning)
}

test "long lines aren't tried against every vertex" {
  var rng = random.new(each(1, 2, 3))
  (kind, width) = (each(Lines.all), 1000)
  lines = List.filled_by(4, _ => long_lines(kind, width, edit rng)).flatten()

  // Each dot is as close above a line as it can be, without the line reaching its cell.
  dots = List.filled_by(width, x => {
    Segment { start, end } = lines[rng.below(lines.size)]
    slope = Int((end.y - start.y) / (end.x - start.x))
    y = start.y + (x - start.x) * slope + (slope.abs() + Int(slope < 0)) / 2 + 1
    line(x, y, x, y)
  })

  segments = lines + dots
  net = crossings.network(segments)
  visits = List.filled_by(segments.size, k => net.route(k).size).sum()

  // Trying all of the lines would take 144 tests for each vertex, and a bisection takes 8.
  route_within(segments, net.vertices, visits + 32 * net.vertices.size)
}

fn route_loosely_within(segments: [Segment], marked: MarkedVertices, _limit: Int) {
  tested claim cell.passes_below.calls.size + height.height_at.calls.size <= _limit

  _ = loose.find_loose_routes(segments, marked, tuning)
}

test "lines that all reach the cells of loose dots aren't tried against each of them" {
  // The lines are copies or a narrow fan, and the dots are in a row or a column.
  (spread, is_upright) = (each(0, 1), each(false, true))
  var segments = List.filled_by(200, k => line(0, 0, 1_000_000, 1 + k * spread))
  for x in 1..=2000 { segments.push(line(x, 0, x, 0)) }
  if is_upright {
    segments = segments.map(s => Segment(s.start.y, s.start.x, s.end.y, s.end.x))
  }

  // Trying all of the lines would take 200 tests for each dot.
  route_loosely_within(segments, loose.mark_vertices(segments), 32 * 2000)
}

fn clean_within(segments: [Segment], dots: Dots, _limit: Int) {
  tested claim geometry.contact.calls.size
      + row.estimate.calls.size
      + cell.passes_below.calls.size
      + height.height_at.calls.size
    <= _limit

  _ = crossings.network(segments, dots)
}

test "copies cost a network comparisons in proportion to their routes" (
  style: Style,
  dots: Dots,
  seed: Int,
) {
  segments = copied_drawing(style, seed, 2, 600)
  net = crossings.network(segments, dots)
  visits = List.filled_by(segments.size, k => net.route(k).size).sum()

  // There are 8 originals, so comparing copies with each other would take over 37 tests for each.
  clean_within(segments, dots, 8 * visits)
}
