// Bounds the rounding in a few F32 operations, relative to a `scale` that their terms are within.

// The most that rounding to an F32 changes a number by, as a share of it.
pub const unit = 1.0 / 16_777_216.0

pub spec fn is_scale(scale: F64) -> Bool { 1.0 <= scale <= 1e19 }

pub spec fn fits(n: Int) -> Bool { -(1 << 63) < n < 1 << 63 }

// Whether an estimate is off by at most this share of the scale.
pub spec fn is_near(estimate: F32, exact: F64, scale: F64, share: F64) -> Bool {
  estimate.abs() <= 1e20 and (F64(estimate) - exact).abs() <= scale * share
}

pub proof fn cross_is_near(ux: i32, uy: i32, vx: i32, vy: i32, scale: F64) {
  require is_scale(scale), fits(ux * vy - uy * vx)
  require F64(ux * vy).abs() <= scale, F64(uy * vx).abs() <= scale

  spec estimate = F32(ux).mul_add(F32(vy), -(F32(uy) * F32(vx)))

  claim is_near(estimate, F64(ux * vy - uy * vx), scale, 7.5 * unit)

  factors_round(ux, vy, scale)
  factors_round(uy, vx, scale)
  product_rounds(F32(uy), F32(vx), scale)
  sum_rounds(F32(ux), F32(vy), -(F32(uy) * F32(vx)), scale)
  difference_converts(ux * vy, uy * vx, scale)
  cross_errors_add_up(
    estimate,
    F32(uy) * F32(vx),
    F64(F32(ux)) * F64(F32(vy)),
    F64(F32(uy)) * F64(F32(vx)),
    F64(ux * vy),
    F64(uy * vx),
    F64(ux * vy - uy * vx),
    scale,
  )
}

proof fn cross_errors_add_up(
  estimate: F32,
  product: F32,
  first: F64,
  second: F64,
  exact_first: F64,
  exact_second: F64,
  exact: F64,
  scale: F64,
) {
  require is_scale(scale), exact_first.abs() <= scale, exact_second.abs() <= scale
  require (first - exact_first).abs() <= scale * (2.1 * unit)
  require (second - exact_second).abs() <= scale * (2.1 * unit)
  require (F64(product) - second).abs() <= scale * (1.1 * unit)
  require (F64(estimate) - (first + F64(-product))).abs() <= scale * (2.1 * unit)
  require (exact - (exact_first - exact_second)).abs() <= scale * (0.01 * unit)

  claim is_near(estimate, exact, scale, 7.5 * unit)

  prove first.abs() <= scale * 1.01 and second.abs() <= scale * 1.01
  prove F64(product).abs() <= scale * 1.02
  prove F64(estimate).abs() <= scale * 2.1
  prove (F64(estimate) - (first - second)).abs() <= scale * (3.21 * unit)
  prove (first - second - exact).abs() <= scale * (4.22 * unit)
}

proof fn factors_round(a: i32, b: i32, scale: F64) {
  require is_scale(scale), F64(a * b).abs() <= scale

  claim (F64(F32(a)) * F64(F32(b)) - F64(a * b)).abs() <= scale * (2.1 * unit)
  claim (F64(F32(a)) * F64(F32(b))).abs() <= scale * 1.01

  factors_round_in_proportion(a, b)
}

proof fn factors_round_in_proportion(a: i32, b: i32) {
  claim (F64(F32(a)) * F64(F32(b)) - F64(a * b)).abs() <= F64(a * b).abs() * (2.05 * unit) by {
    cases a < 0
    cases b < 0
  }
}

proof fn product_rounds(a: F32, b: F32, scale: F64) {
  require is_scale(scale), a.abs() <= 1e10, b.abs() <= 1e10, (F64(a) * F64(b)).abs() <= scale * 1.01

  claim (F64(a * b) - F64(a) * F64(b)).abs() <= scale * (1.1 * unit)
      and F64(-(a * b)).abs() <= scale * 1.02 by {
    cases a >= 0.0
    cases b >= 0.0
  }
}

proof fn sum_rounds(a: F32, b: F32, c: F32, scale: F64) {
  require is_scale(scale), a.abs() <= 1e10, b.abs() <= 1e10
  require (F64(a) * F64(b)).abs() <= scale * 1.01, F64(c).abs() <= scale * 1.02

  claim (F64(a.mul_add(b, c)) - (F64(a) * F64(b) + F64(c))).abs() <= scale * (2.1 * unit) by {
    cases a >= 0.0
    cases b >= 0.0
    cases c >= 0.0
  }
}

proof fn difference_converts(a: Int, b: Int, scale: F64) {
  require is_scale(scale), fits(a), fits(b), fits(a - b)
  require F64(a).abs() <= scale * 2.01, F64(b).abs() <= scale * 2.01

  claim (F64(a - b) - (F64(a) - F64(b))).abs() <= scale * (0.01 * unit)
}

pub proof fn difference_is_near(a: F32, b: F32, exact_a: Int, exact_b: Int, scale: F64) {
  require is_scale(scale), fits(exact_a), fits(exact_b), fits(exact_a - exact_b)
  require F64(exact_a).abs() <= scale * 2.01, F64(exact_b).abs() <= scale * 2.01
  require F64(exact_a - exact_b).abs() <= scale
  require is_near(a, F64(exact_a), scale, 7.5 * unit), is_near(b, F64(exact_b), scale, 7.5 * unit)

  claim is_near(a - b, F64(exact_a - exact_b), scale, 16.5 * unit)

  difference_converts(exact_a, exact_b, scale)
  difference_rounds(a, b, F64(exact_a), F64(exact_b), F64(exact_a - exact_b), scale)
}

proof fn difference_rounds(a: F32, b: F32, exact_a: F64, exact_b: F64, exact: F64, scale: F64) {
  require is_scale(scale), exact.abs() <= scale
  require exact_a.abs() <= scale * 2.01, exact_b.abs() <= scale * 2.01
  require (exact - (exact_a - exact_b)).abs() <= scale * (0.01 * unit)
  require is_near(a, exact_a, scale, 7.5 * unit), is_near(b, exact_b, scale, 7.5 * unit)

  claim is_near(a - b, exact, scale, 16.5 * unit) by { cases a - b >= 0.0 }
}

// The estimate is of `start + slope * share`.
pub proof fn line_is_near(
  share: F32,
  slope: F32,
  start: F32,
  exact_share: F64,
  exact_slope: F64,
  exact_start: F64,
  scale: F64,
) {
  require is_scale(scale), exact_slope.abs() <= scale, exact_start.abs() <= scale * 2.01
  require 0.0 <= exact_share <= 1.001, (F64(share) - exact_share).abs() <= 1.1 * unit
  require is_near(slope, exact_slope, scale, 16.5 * unit),
    is_near(start, exact_start, scale, 7.5 * unit)

  claim is_near(
    share.mul_add(slope, start),
    exact_start + exact_share * exact_slope,
    scale,
    29.0 * unit,
  )

  scaled_is_near(F64(share), F64(slope), exact_share, exact_slope, scale)
  line_rounds(share, slope, start, scale)
  line_errors_add_up(
    share.mul_add(slope, start),
    F64(share) * F64(slope),
    start,
    exact_share * exact_slope,
    exact_start,
    scale,
  )
}

proof fn scaled_is_near(share: F64, slope: F64, exact_share: F64, exact_slope: F64, scale: F64) {
  require is_scale(scale),
    exact_slope.abs() <= scale,
    (slope - exact_slope).abs() <= scale * (16.5 * unit)
  require 0.0 <= exact_share <= 1.001, (share - exact_share).abs() <= 1.1 * unit

  claim (share * slope).abs() <= scale * 1.01
  claim (share * slope - exact_share * exact_slope).abs() <= scale * (18.0 * unit)

  prove share.abs() <= 1.002 and slope.abs() <= scale * 1.002
  prove (share * slope - exact_share * slope).abs() <= scale * (1.2 * unit)
  prove (exact_share * slope - exact_share * exact_slope).abs() <= scale * (16.7 * unit)
}

proof fn line_rounds(a: F32, b: F32, c: F32, scale: F64) {
  require is_scale(scale), a.abs() <= 2.0, b.abs() <= 1e20
  require (F64(a) * F64(b)).abs() <= scale * 1.01, F64(c).abs() <= scale * 2.02

  claim (F64(a.mul_add(b, c)) - (F64(a) * F64(b) + F64(c))).abs() <= scale * (3.2 * unit) by {
    cases a >= 0.0
    cases b >= 0.0
    cases c >= 0.0
  }
}

proof fn line_errors_add_up(
  estimate: F32,
  product: F64,
  start: F32,
  exact_product: F64,
  exact_start: F64,
  scale: F64,
) {
  require is_scale(scale), product.abs() <= scale * 1.01, exact_start.abs() <= scale * 2.01
  require (product - exact_product).abs() <= scale * (18.0 * unit),
    is_near(start, exact_start, scale, 7.5 * unit)
  require (F64(estimate) - (product + F64(start))).abs() <= scale * (3.2 * unit)

  claim is_near(estimate, exact_start + exact_product, scale, 29.0 * unit)
}

// If `start + slope * n / run` isn't positive, it isn't noticeably so in F64s, and likewise for
// negative.
pub proof fn line_keeps_its_sign(start: Int, slope: Int, n: Int, run: Int, scale: F64) {
  require is_scale(scale), 0 <= n <= run, 1 <= run < 1 << 32, fits(start), fits(slope)
  require F64(slope).abs() <= scale, F64(start).abs() <= scale * 2.01

  spec value = F64(start) + F64(n) / F64(run) * F64(slope)

  claim if start * run + n * slope <= 0 { value <= scale * unit }
  claim if start * run + n * slope >= 0 { value >= scale * -unit }

  spec below = (-n * slope).floor_div(run)
  spec above = -(n * slope).floor_div(run)
  root_is_close(below, slope, n, run, scale)
  root_is_close(above, slope, n, run, scale)
  sum_keeps_order(start, below, F64(n) / F64(run) * F64(slope), scale)
  sum_keeps_order(start, above, F64(n) / F64(run) * F64(slope), scale)
}

// The prover only relates an integer to its float if it fits in 64 bits, as it does near a root.
proof fn root_is_close(start: Int, slope: Int, n: Int, run: Int, scale: F64) {
  require is_scale(scale), 0 <= n <= run, 1 <= run < 1 << 32, fits(slope), F64(slope).abs() <= scale
  require min(0, -slope) <= start <= max(0, -slope), -run < start * run + n * slope < run

  spec value = F64(start) + F64(n) / F64(run) * F64(slope)

  claim if start * run + n * slope <= 0 { value <= scale * (0.1 * unit) }
  claim if start * run + n * slope >= 0 { value >= scale * (-0.1 * unit) }

  quotient_keeps_sign(start * run + n * slope, run)
}

proof fn quotient_keeps_sign(rest: Int, run: Int) {
  require -run < rest < run < 1 << 32

  claim if rest <= 0 { F64(rest) / F64(run) <= 1e-20 }
  claim if rest >= 0 { F64(rest) / F64(run) >= -1e-20 }
}

proof fn sum_keeps_order(a: Int, b: Int, more: F64, scale: F64) {
  require is_scale(scale), fits(a), fits(b)
  require F64(a).abs() <= scale * 2.01, more.abs() <= scale * 1.01

  claim if a <= b and F64(b) + more <= scale * (0.1 * unit) { F64(a) + more <= scale * unit } by {
    cases a >= 0
    cases b >= 0
    cases more >= 0.0
  }

  claim if a >= b and F64(b) + more >= scale * (-0.1 * unit) { F64(a) + more >= scale * -unit } by {
    cases a >= 0
    cases b >= 0
    cases more >= 0.0
  }
}
