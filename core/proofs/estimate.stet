// Shows that rounding never makes an estimate wrong.
//
// Call the sum of two pieces' sizes S. In units of S^2 / 2^24, a cross product is off by at most
// 7.5, `turn` by 16.5, and `a_enter` or `a_leave` by 30. Two tolerances add up to at least 31.

part of row

import ../clipping { is_share, is_tolerance, size_of }
import ../terms { run_of }
import ./rounding { is_near, is_scale, unit }
import ./sides as exact_sides { side_after, side_of_end, side_of_start }

spec fn sides_in_lane(a: Row, b: Row, k: masks.Lane16) -> Sides {
  Sides.of(a.segment(k), b.segment(k), a.enter[k], a.leave[k])
}

spec fn boxes_overlap(a: Segment, b: Segment, of_a: Clipped, of_b: Clipped) -> Bool {
  of_b.low <= of_a.high and b.start.x <= a.end.x and b.end.x >= a.start.x
}

proof fn lane_is_right(a: Row, b: Row, k: masks.Lane16, strip: Strip, estimated: Estimate) {
  spec sides = sides_in_lane(a, b, k)
  spec tolerance = a.tolerance[k] + b.tolerance[k]
  spec is_beside = boxes_overlap(a.segment(k), b.segment(k), a.clipped(k), b.clipped(k))

  require is_pair(a, b, k, strip)
  require has_bit(estimated.near, k) == (is_beside and sides.gap() <= tolerance)
  require has_bit(estimated.crossing, k) == (sides.gap() < -tolerance)
  require has_bit(estimated.angled, k) == (sides.turn.abs() > tolerance)

  claim estimated.is_right(k, a.segment(k), b.segment(k), strip)

  if is_beside {
    sides_are_sound(a.segment(k), b.segment(k), a.clipped(k), b.clipped(k), strip)
    sound_sides_are_right(a.segment(k), b.segment(k), strip, sides, tolerance)
  } else {
    apart_is_right(
      a.segment(k),
      b.segment(k),
      a.clipped(k),
      b.clipped(k),
      strip,
      has_bit(estimated.crossing, k),
      has_bit(estimated.angled, k),
    )
  }
}

proof fn apart_is_right(
  a: Segment,
  b: Segment,
  of_a: Clipped,
  of_b: Clipped,
  strip: Strip,
  crossing: Bool,
  angled: Bool,
) {
  require of_a.describes(a, strip), of_b.describes(b, strip), not boxes_overlap(a, b, of_a, of_b)

  claim are_right(false, crossing, angled, a, b, strip)

  if strip.owns(a, b) { exact_sides.an_owned_pair_is_near(a, b, strip) }
}

// Whether an estimate has the exact number's sign, wherever it's beyond the tolerance.
spec fn is_sound(estimate: F32, exact: Int, tolerance: F32) -> Bool {
  estimate.abs() <= 1e30
    and (estimate <= tolerance or exact > 0)
    and (estimate >= -tolerance or exact < 0)
}

spec fn Sides.are_sound(self, a: Segment, b: Segment, strip: Strip, tolerance: F32) -> Bool {
  tolerance >= 0.0
    and is_sound(@b_start, side_of_start(a, b), tolerance)
    and is_sound(@b_end, side_of_end(a, b), tolerance)
    and is_sound(@a_enter, side_after(a, b, strip.entry(a)), tolerance)
    and is_sound(@a_leave, side_after(a, b, strip.exit(a)), tolerance)
    and is_sound(@turn, -across(a.start, a.end, b), tolerance)
}

proof fn sound_sides_are_right(a: Segment, b: Segment, strip: Strip, sides: Sides, tolerance: F32) {
  require strip.has_part_of(a), strip.has_part_of(b), sides.are_sound(a, b, strip, tolerance)

  claim are_right(
    sides.gap() <= tolerance,
    sides.gap() < -tolerance,
    sides.turn.abs() > tolerance,
    a,
    b,
    strip,
  )

  prove if strip.owns(a, b) { sides.gap() <= tolerance } by {
    exact_sides.an_owned_pair_is_near(a, b, strip)
  }

  if sides.gap() < -tolerance { exact_sides.opposite_sides_cross(a, b, strip) }
}

proof fn sides_are_sound(a: Segment, b: Segment, of_a: Clipped, of_b: Clipped, strip: Strip) {
  require of_a.describes(a, strip), of_b.describes(b, strip)
  require of_a.low <= of_b.low, boxes_overlap(a, b, of_a, of_b)

  spec tolerance = of_a.tolerance + of_b.tolerance

  claim Sides.of(a, b, of_a.enter, of_a.leave).are_sound(a, b, strip, tolerance)

  tolerances_add_up(of_a.tolerance, of_b.tolerance, size_of(a), size_of(b))
  if tolerance == F32.infinity() {
    share_is_small(of_a.enter, strip.entry(a), run_of(a))
    share_is_small(of_a.leave, strip.exit(a), run_of(a))
    sides_are_finite(a, b, of_a.enter, of_a.leave)
  } else {
    close_sides_are_sound(a, b, of_a.enter, of_a.leave, strip, size_of(a) + size_of(b), tolerance)
  }
}

// It's a little more than the area, so that it bounds a smaller number however the two round.
spec fn scale_of(area: Int) -> F64 {
  require 0 <= area < 1 << 62

  F64(area) * 1.001
}

spec fn is_enough(tolerance: F32, scale: F64) -> Bool {
  tolerance >= 0.0 and is_scale(scale) and scale * (31.0 * unit) <= F64(tolerance) <= 1e21
}

proof fn tolerances_add_up(of_a: F32, of_b: F32, a: Int, b: Int) {
  require is_tolerance(of_a, a), is_tolerance(of_b, b)

  claim of_a + of_b == F32.infinity()
    or (0 < a < 1 << 30 and 0 < b < 1 << 30 and is_enough(of_a + of_b, scale_of((a + b) * (a + b))))

  prove of_a >= 0.0 and of_b >= 0.0
}

proof fn share_is_small(share: F32, n: Int, run: Int) {
  require is_share(share, n, run), run >= 1

  claim 0.0 <= F64(n) / F64(run) <= 1.001 and share.abs() <= 2.0
}

proof fn sides_are_finite(a: Segment, b: Segment, enter: F32, leave: F32) {
  require enter.abs() <= 2.0, leave.abs() <= 2.0

  spec sides = Sides.of(a, b, enter, leave)

  claim sides.b_start.abs() <= 1e30 and sides.b_end.abs() <= 1e30 and sides.turn.abs() <= 1e30
  claim sides.a_enter.abs() <= 1e30 and sides.a_leave.abs() <= 1e30
}

spec fn is_within(reach: Int, x: Int, y: Int) -> Bool {
  -reach <= x <= reach and -reach <= y <= reach
}

proof fn close_sides_are_sound(
  a: Segment,
  b: Segment,
  enter: F32,
  leave: F32,
  strip: Strip,
  reach: Int,
  tolerance: F32,
) {
  require reach == size_of(a) + size_of(b),
    1 <= reach < 1 << 31,
    is_enough(tolerance, scale_of(reach * reach))
  require a.start.x <= a.end.x, b.start.x <= b.end.x
  require is_share(enter, strip.entry(a), run_of(a)), is_share(leave, strip.exit(a), run_of(a))
  require is_within(reach, b.start.x - a.start.x, b.start.y - a.start.y)
  require is_within(reach, b.end.x - a.start.x, b.end.y - a.start.y)

  spec sides = Sides.of(a, b, enter, leave)

  claim sides.are_sound(a, b, strip, tolerance)

  spec (ux, uy) = (a.end.x -% a.start.x, a.end.y -% a.start.y)
  spec (px, py) = (b.start.x -% a.start.x, b.start.y -% a.start.y)
  spec (qx, qy) = (b.end.x -% a.start.x, b.end.y -% a.start.y)
  prove ux == a.end.x - a.start.x and uy == a.end.y - a.start.y
  prove px == b.start.x - a.start.x and py == b.start.y - a.start.y
  prove qx == b.end.x - a.start.x and qy == b.end.y - a.start.y

  spec (b_start, b_end, a_start) = (ux * py - uy * px, ux * qy - uy * qx, px * qy - py * qx)
  prove b_start == side_of_start(a, b) and b_end == side_of_end(a, b)
  prove a_start == across(a.start, b.start, b) and b_start - b_end == -across(a.start, a.end, b)
  cross_is_sound(ux, uy, px, py, reach, tolerance)
  cross_is_sound(ux, uy, qx, qy, reach, tolerance)
  cross_is_sound(px, py, qx, qy, reach, tolerance)

  spec scale = scale_of(reach * reach)
  turn_is_small(a, b, reach)
  rounding.difference_is_near(sides.b_start, sides.b_end, b_start, b_end, scale)
  near_is_sound(sides.turn, b_start - b_end, scale, tolerance)

  spec rough_start = cross(F32(px), F32(py), F32(qx), F32(qy))
  line_is_sound(
    enter,
    sides.turn,
    rough_start,
    strip.entry(a),
    run_of(a),
    b_start - b_end,
    a_start,
    scale,
    tolerance,
  )
  line_is_sound(
    leave,
    sides.turn,
    rough_start,
    strip.exit(a),
    run_of(a),
    b_start - b_end,
    a_start,
    scale,
    tolerance,
  )
}

proof fn cross_is_sound(ux: i32, uy: i32, vx: i32, vy: i32, reach: Int, tolerance: F32) {
  require 1 <= reach < 1 << 31, is_within(reach, ux, uy), is_within(reach, vx, vy)
  require is_enough(tolerance, scale_of(reach * reach))

  spec (estimate, exact) = (cross(F32(ux), F32(uy), F32(vx), F32(vy)), ux * vy - uy * vx)
  spec scale = scale_of(reach * reach)

  claim rounding.fits(exact) and F64(exact).abs() <= scale * 2.01
  claim is_near(estimate, F64(exact), scale, 7.5 * unit) and is_sound(estimate, exact, tolerance)

  product_is_within(ux, vy, reach, reach)
  converts_within(exact, reach * reach)
  rounding.cross_is_near(ux, uy, vx, vy, scale)
  near_is_sound(estimate, exact, scale, tolerance)
}

proof fn turn_is_small(a: Segment, b: Segment, reach: Int) {
  require a.start.x <= a.end.x,
    b.start.x <= b.end.x,
    reach == size_of(a) + size_of(b),
    reach < 1 << 31

  spec turn = -across(a.start, a.end, b)

  claim rounding.fits(turn) and F64(turn).abs() <= scale_of(reach * reach)

  product_is_within(a.end.x - a.start.x, b.end.y - b.start.y, size_of(a), size_of(b))
  prove 2 * size_of(a) * size_of(b) <= reach * reach < 1 << 62
  converts_within(turn, reach * reach)
}

proof fn product_is_within(a: Int, b: Int, most_a: Int, most_b: Int) {
  require -most_a <= a <= most_a, -most_b <= b <= most_b

  claim -most_a * most_b <= a * b <= most_a * most_b
}

proof fn converts_within(n: Int, area: Int) {
  require 1 <= area < 1 << 62, -2 * area <= n <= 2 * area

  claim F64(n).abs() <= scale_of(area) * 2.01
  claim if -area <= n <= area { F64(n).abs() <= scale_of(area) }
}

proof fn near_is_sound(estimate: F32, exact: Int, scale: F64, tolerance: F32) {
  require is_enough(tolerance, scale), rounding.fits(exact), F64(exact).abs() <= scale * 2.01
  require is_near(estimate, F64(exact), scale, 16.5 * unit)

  claim is_sound(estimate, exact, tolerance)
}

proof fn line_is_sound(
  share: F32,
  slope: F32,
  start: F32,
  n: Int,
  run: Int,
  exact_slope: Int,
  exact_start: Int,
  scale: F64,
  tolerance: F32,
) {
  require is_enough(tolerance, scale), is_share(share, n, run), run >= 1
  require rounding.fits(exact_slope), F64(exact_slope).abs() <= scale
  require rounding.fits(exact_start), F64(exact_start).abs() <= scale * 2.01
  require is_near(slope, F64(exact_slope), scale, 16.5 * unit)
  require is_near(start, F64(exact_start), scale, 7.5 * unit)

  spec exact = exact_start * run + n * exact_slope

  claim is_sound(share.mul_add(slope, start), exact, tolerance)

  rounding.line_is_near(
    share,
    slope,
    start,
    F64(n) / F64(run),
    F64(exact_slope),
    F64(exact_start),
    scale,
  )
  rounding.line_keeps_its_sign(exact_start, exact_slope, n, run, scale)
  near_a_sign_is_sound(
    share.mul_add(slope, start),
    F64(exact_start) + F64(n) / F64(run) * F64(exact_slope),
    exact,
    scale,
    tolerance,
  )
}

proof fn near_a_sign_is_sound(estimate: F32, value: F64, exact: Int, scale: F64, tolerance: F32) {
  require is_enough(tolerance, scale), is_near(estimate, value, scale, 29.0 * unit)
  require exact > 0 or value <= scale * unit, exact < 0 or value >= scale * -unit

  claim is_sound(estimate, exact, tolerance)
}
