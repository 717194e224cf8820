// Works out many crossings' points at once, with one in each lane of a vector.
//
// Vectors can divide floats but not integers, so the numbers here are whole ones that are kept in
// floats. They're small enough that every sum and product is exact. A crossing whose numbers
// aren't is left to `exact.point_along`. The prover can't tell that a float is exact, so each point
// is confirmed in integers before it's used.

import cpu/simd512
import ./exact { ExactPoint }
import ./geometry { Segment, Step, step }

pub const capacity = 256

pub type Slot = Int where 0 <= it < capacity

type Numbers = [F64; capacity]

// Slot k has two segments that cross. As in `geometry.contact`, u and v are their directions, and w
// goes from the first one's start to the second's. Spare slots get reduced too, so they start as
// a right angle.
pub type Fractions {
  ux: [Int; capacity] = [1; capacity],
  uy: [Int; capacity] = [0; capacity],
  vx: [Int; capacity] = [0; capacity],
  vy: [Int; capacity] = [1; capacity],
  wx: [Int; capacity] = [0; capacity],
  wy: [Int; capacity] = [0; capacity],

  // Once it's reduced, the crossing is `(step_x, step_y) * along / denominator` from the first
  // one's start. The denominator is 0 if the numbers were too large.
  step_x: [Int; capacity] = [0; capacity],
  step_y: [Int; capacity] = [0; capacity],
  along: [Int; capacity] = [0; capacity],
  denominator: [Int; capacity] = [0; capacity],

  // These are the factors that were taken out of the step, and out of the fraction.
  stride: [Int; capacity] = [0; capacity],
  common: [Int; capacity] = [0; capacity],
}

pub fn Fractions.new() -> Fractions { Fractions {} }

pub inline fn Fractions.put(edit self, k: Slot, a: Segment, b: Segment) {
  (@ux[k], @uy[k]) = (Int(a.end.x) - a.start.x, Int(a.end.y) - a.start.y)
  (@vx[k], @vy[k]) = (Int(b.end.x) - b.start.x, Int(b.end.y) - b.start.y)
  (@wx[k], @wy[k]) = (Int(b.start.x) - a.start.x, Int(b.start.y) - a.start.y)
}

// Reduces the first `used` slots to their lowest terms.
pub simd fn Fractions.reduce(edit self, used: Size) {
  require used <= capacity

  simd512.enable()
  count = used.round_up(16)  // Whole vectors are quicker, and spare slots do no harm.
  var wholes = [0.0; capacity], alongs = [0.0; capacity]
  var strides = [0.0; capacity], commons = [0.0; capacity], others = [0.0; capacity]
  for k in 0..count {
    (ux, uy, vx, vy, wx, wy) =
      (F64(@ux[k]), F64(@uy[k]), F64(@vx[k]), F64(@vy[k]), F64(@wx[k]), F64(@wy[k]))
    fits = (ux * vy).abs() + (uy * vx).abs() + (wx * vy).abs() + (wy * vx).abs() < F64(1 << 52)
    wholes[k] = if fits { (ux * vy - uy * vx).abs() } else { 0.0 }
    alongs[k] = if fits { wx * vy - wy * vx } else { 1.0 }
    (strides[k], others[k]) = (ux, uy)
  }

  find_gcds(edit strides, edit others, count)
  for k in 0..count {
    wholes[k] /= strides[k]
    (commons[k], others[k]) = (wholes[k], alongs[k])
  }

  find_gcds(edit commons, edit others, count)
  for k in 0..count {
    @step_x[k] = Int(F64(@ux[k]) / strides[k])
    @step_y[k] = Int(F64(@uy[k]) / strides[k])
    @along[k] = Int(alongs[k].abs() / commons[k])
    @denominator[k] = Int(wholes[k] / commons[k])
    (@stride[k], @common[k]) = (Int(strides[k]), Int(commons[k].copysign(alongs[k])))
  }
}

// Returns a reduced slot's point, if that's where these two segments cross.
pub inline fn Fractions.point(self, k: Slot, a: Segment, b: Segment) -> ExactPoint? {
  claim if result is some(point) { point.is_crossing_of(a, b) }
  claim never panics

  (u, v, w) = (step(a.start, a.end), step(b.start, b.end), step(a.start, b.start))
  (whole, along_a, along_b) = (try cross(u, v), try cross(w, v), try cross(w, u))
  (step_x, step_y, stride) = (@step_x[k], @step_y[k], @stride[k])
  (along, denominator, common) = (@along[k], @denominator[k], @common[k])
  length = try denominator.checked_mul(stride)
  is_confirmed = denominator > 0
    and 0 < along < length
    and min(whole, 0) < along_b < max(whole, 0)
    and step_x.checked_mul(stride) == u.x
    and step_y.checked_mul(stride) == u.y
    and along.checked_mul(common) == along_a
    and length.checked_mul(common) == whole
  if not is_confirmed { return none }

  proof stays_in_the_plane(step_x, stride, along, denominator)
  proof stays_in_the_plane(step_y, stride, along, denominator)
  point = exact.point_past(a.start, step_x, step_y, along, denominator)
  proof scaled_is_between(along, length, common)
  prove point.is_along(a, along_a, whole)
  point
}

inline fn cross(u: Step, v: Step) -> Int? {
  claim if result is some(product) { product == u.x * v.y - u.y * v.x }

  (try u.x.checked_mul(v.y)).checked_sub(try u.y.checked_mul(v.x))
}

// Sets each `a[k]` to the greatest common divisor of it and `b[k]`, by Euclid's algorithm. It moves
// to F32s as soon as they can hold the numbers, since a vector has twice as many.
inline fn find_gcds(edit a: Numbers, edit b: Numbers, count: Size) {
  require count <= capacity

  var large = 0
  for k in 0..count { large |= Int(a[k].abs() + b[k].abs() > F64(1 << 24)) }
  while large != 0 {
    large = 0
    for k in 0..count {
      a[k] = remainder(a[k], b[k])
      b[k] = remainder(b[k], a[k])
      large |= Int((a[k].abs() > F64(1 << 24)) & (b[k] != 0.0))
    }
  }

  var small_a = [F32(0); capacity], small_b = [F32(0); capacity]
  for k in 0..count { (small_a[k], small_b[k]) = (F32(a[k]), F32(b[k])) }
  loop {
    var unfinished: u32 = 0
    for k in 0..count {
      small_a[k] = small_remainder(small_a[k], small_b[k])
      small_b[k] = small_remainder(small_b[k], small_a[k])
      unfinished |= u32(small_a[k] * small_b[k] != 0.0)
    }

    if unfinished == 0 { break }
  }

  // One that had already finished may be too large for an F32.
  for k in 0..count {
    a[k] = (if a[k] * b[k] == 0.0 { a[k] + b[k] } else { F64(small_a[k] + small_b[k]) }).abs()
  }
}

// Takes about the nearest multiple of b from a. The quotient is rounded, but any whole one will do,
// and the fused multiply-add is exact.
inline fn remainder(a: F64, b: F64) -> F64 {
  if b == 0.0 { a } else { (-(a / b).round_half_even()).mul_add(b, a) }
}

inline fn small_remainder(a: F32, b: F32) -> F32 {
  if b == 0.0 { a } else { (-(a / b).round_half_even()).mul_add(b, a) }
}

proof fn stays_in_the_plane(offset: Int, stride: Int, along: Int, denominator: Int) {
  require denominator > 0, 0 < along < denominator * stride, -(1 << 32) < offset * stride < 1 << 32

  claim -(denominator << 32) <= offset * along <= denominator << 32
}

proof fn scaled_is_between(along: Int, length: Int, common: Int) {
  require 0 < along < length, length * common != 0

  claim min(length * common, 0) < along * common < max(length * common, 0)
}
