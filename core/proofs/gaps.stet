// Shows that a piece that seems to be in a gap really is, despite rounding.

part of gaps

import ../terms { rise_of, run_of }
import ./heights as exact_heights { fine_height, is_about, plain_height }
import ./sides { side_after }

spec fn are_clear(is_clear: [Bool], strip: Strip, stairs: [Piece], pieces: [Piece]) -> Bool {
  is_clear.size <= pieces.size and every at in 0..is_clear.size {
    if is_clear[at] { is_clear_of(stairs, pieces[at].segment, strip) }
  }
}

// Whether (x, y) is about where a segment is after n steps of its run.
spec fn is_end(x: F64, y: F64, s: Segment, n: Int, strip: Strip) -> Bool {
  0 <= n <= run_of(s)
    and x == F64(staircases.x_after(s, n) - strip.left)
    and is_about(y, fine_height(s, n))
}

spec fn are_ends(x0: F64, y0: F64, x1: F64, y1: F64, s: Segment, strip: Strip) -> Bool {
  opaque

  not strip.has_part_of(s)
    or (is_end(x0, y0, s, strip.entry(s), strip) and is_end(x1, y1, s, strip.exit(s), strip))
}

spec fn is_line_of(height: F64, slope: F64, stair: Segment, strip: Strip) -> Bool {
  opaque

  identical(height, Part.of(stair, strip).y0) and identical(slope, Part.of(stair, strip).slope)
}

spec fn Lines.stand_for(self, stairs: [Piece], strip: Strip) -> Bool {
  opaque

  @heights.size == @slopes.size
    and stairs.size < @heights.size
    and (every i in 1..stairs.size + 1 {
      is_line_of(@heights[i], @slopes[i], stairs[i - 1].segment, strip)
    })
    and every i in stairs.size + 1..@heights.size { @heights[i] == far and @slopes[i] == 0.0 }
}

proof fn part_has_the_ends(s: Segment, strip: Strip) {
  spec part = Part.of(s, strip)

  claim are_ends(part.x0, part.y0, part.x1, part.y1, s, strip)

  if strip.has_part_of(s) {
    ends_are_close(s, strip.entry(s))
    ends_are_close(s, strip.exit(s))
    prove is_end(part.x0, part.y0, s, strip.entry(s), strip)
    prove is_end(part.x1, part.y1, s, strip.exit(s), strip)
  }
}

spec fn slope_of(s: Segment) -> F64 { F64(rise_of(s)) / F64(run_of(s)) }

proof fn ends_are_close(s: Segment, n: Int) {
  require 0 <= n <= run_of(s)

  spec from_start = slope_of(s).mul_add(F64(n), F64(s.start.y))
  spec from_end = slope_of(s).mul_add(F64(n - run_of(s)), F64(s.end.y))

  claim is_about(from_start, fine_height(s, n)) and is_about(from_end, fine_height(s, n))

  one_move_is_close(s.start.y, s.end.y, rise_of(s), run_of(s), n)
  exact_heights.near_plain_is_about(s, n, from_start)
}

proof fn climb_is_close(rise: Int, run: Int, n: Int) {
  require -(1 << 32) < rise < 1 << 32, 1 <= run < 1 << 32, -run <= n <= run

  claim (F64(n) / F64(run)).abs() <= 1.001
  claim (F64(rise) / F64(run) * F64(n) - F64(n) / F64(run) * F64(rise)).abs() <= 2.1e-6
}

proof fn one_move_is_close(y: i32, end_y: i32, rise: Int, run: Int, n: Int) {
  require rise == end_y - y, 1 <= run < 1 << 32, 0 <= n <= run

  spec (slope, plain) = (F64(rise) / F64(run), plain_height(y, rise, run, n))

  claim (slope.mul_add(F64(n), F64(y)) - plain).abs() <= 2e-5
  claim (slope.mul_add(F64(n - run), F64(end_y)) - plain).abs() <= 2e-5

  climb_is_close(rise, run, n)
  climb_is_close(rise, run, n - run)
  spec from_end = F64(end_y) + F64(n - run) / F64(run) * F64(rise)
  prove (slope.mul_add(F64(n - run), F64(end_y)) - from_end).abs() <= 7e-6
  both_ends_agree(y, end_y, run, n)
}

proof fn both_ends_agree(y: i32, end_y: i32, run: Int, n: Int) {
  require 1 <= run < 1 << 32, 0 <= n <= run

  spec from_end = F64(end_y) + F64(n - run) / F64(run) * F64(end_y - y)

  claim (from_end - plain_height(y, end_y - y, run, n)).abs() <= 1e-5

  prove 0.0 <= F64(n) / F64(run) <= 1.001 and (F64(n - run) / F64(run)).abs() <= 1.001
  prove (F64(n - run) / F64(run) + 1.0 - F64(n) / F64(run)).abs() <= 1e-15
  shares_from_both_ends(y, end_y, F64(n) / F64(run), F64(n - run) / F64(run))
}

proof fn shares_from_both_ends(y: i32, end_y: i32, ahead: F64, back: F64) {
  require ahead.abs() <= 1.001, back.abs() <= 1.001, (back + 1.0 - ahead).abs() <= 1e-15

  spec rise = F64(end_y - y)

  claim (F64(end_y) + back * rise - (F64(y) + ahead * rise)).abs() <= 1e-5
}

proof fn two_moves_are_close(y: i32, rise: Int, run: Int, first: Int, second: Int, x: F64) {
  require -(1 << 32) < rise < 1 << 32, 1 <= run < 1 << 32
  require first >= 0, second >= 0, first + second <= run, x == F64(second)

  spec slope = F64(rise) / F64(run)
  spec plain = plain_height(y, rise, run, first + second)

  claim (slope.mul_add(x, slope.mul_add(F64(first), F64(y))) - plain).abs() <= 2e-5
}

proof fn a_margin_is_real(
  strip: Strip,
  stair: Segment,
  height: F64,
  slope: F64,
  s: Segment,
  n: Int,
  x: F64,
  y: F64,
) {
  require strip.has_part_of(s), n == strip.entry(s) or n == strip.exit(s), is_end(x, y, s, n, strip)
  require strip.is_spanned_by(stair), is_line_of(height, slope, stair, strip)

  claim if slope.mul_add(x, height) < y - margin { side_after(s, stair, n) > 0 }
  claim if slope.mul_add(x, height) > y + margin { side_after(s, stair, n) < 0 }

  spec (first, second) = (strip.left - stair.start.x, staircases.x_after(s, n) - strip.left)
  prove identical(slope, slope_of(stair))
  prove identical(height, slope.mul_add(F64(first), F64(stair.start.y)))
  two_moves_are_close(stair.start.y, rise_of(stair), run_of(stair), first, second, x)
  exact_heights.near_plain_is_about(stair, first + second, slope.mul_add(x, height))
  margin_is_enough(
    slope.mul_add(x, height),
    fine_height(stair, first + second),
    y,
    fine_height(s, n),
  )
  staircases.side_follows_fine_heights(s, stair, n)
}

proof fn margin_is_enough(height: F64, fine: Int, y: F64, fine_y: Int) {
  require is_about(height, fine), is_about(y, fine_y)

  claim if height < y - margin { fine < fine_y }
  claim if height > y + margin { fine > fine_y }
}

proof fn a_gap_is_clear(
  strip: Strip,
  stairs: [Piece],
  lines: Lines,
  floor: Int,
  s: Segment,
  x0: F64,
  y0: F64,
  x1: F64,
  y1: F64,
) {
  require lines.stand_for(stairs, strip), are_ends(x0, y0, x1, y1, s, strip)
  require 0 <= floor < min(lines.heights.size, lines.slopes.size) - 1
  require lines.surround(floor, x0, y0), lines.surround(floor, x1, y1)

  claim is_clear_of(stairs, s, strip)

  if are_in_order_for(stairs, s, strip) {
    an_end_is_in_the_gap(strip, stairs, lines, floor, s, strip.entry(s), x0, y0)
    an_end_is_in_the_gap(strip, stairs, lines, floor, s, strip.exit(s), x1, y1)
    staircases.neighbors_rule_out_the_rest(s, stairs, floor, floor, strip)
  }
}

proof fn an_end_is_in_the_gap(
  strip: Strip,
  stairs: [Piece],
  lines: Lines,
  floor: Int,
  s: Segment,
  n: Int,
  x: F64,
  y: F64,
) {
  require lines.stand_for(stairs, strip),
    every stair in stairs { strip.is_spanned_by(stair.segment) }
  require strip.has_part_of(s), n == strip.entry(s) or n == strip.exit(s), is_end(x, y, s, n, strip)
  require 0 <= floor < min(lines.heights.size, lines.slopes.size) - 1, lines.surround(floor, x, y)

  claim floor <= stairs.size
    and (floor == 0 or side_after(s, stairs[floor - 1].segment, n) > 0)
    and (floor == stairs.size or side_after(s, stairs[floor].segment, n) < 0)

  prove floor <= stairs.size by {
    if floor > stairs.size {
      a_ceiling_is_no_floor(lines.heights[floor], lines.slopes[floor], x, y)
    }
  }

  if floor > 0 {
    a_margin_is_real(
      strip,
      stairs[floor - 1].segment,
      lines.heights[floor],
      lines.slopes[floor],
      s,
      n,
      x,
      y,
    )
  }

  if floor < stairs.size {
    a_margin_is_real(
      strip,
      stairs[floor].segment,
      lines.heights[floor + 1],
      lines.slopes[floor + 1],
      s,
      n,
      x,
      y,
    )
  }
}

proof fn a_ceiling_is_no_floor(height: F64, slope: F64, x: F64, y: F64) {
  require height == far, slope == 0.0, x.abs() <= 1e10, y.abs() <= 1e10

  claim not (slope.mul_add(x, height) < y - margin)
}
