// Tests sixteen pairs of pieces at once.
//
// Cross products are estimated in floats, and an estimate's sign is used only if it's further from
// zero than rounding could have taken it. Shared ends are compared as integers. Any pair that's
// still in doubt is left to `geometry.contact`, so no answer depends on rounding.

part proofs/estimate, proofs/judge

import masks { bitmask_x16 }
import ./clipping { Clipped, greater, lesser }
import ./geometry { Segment, contact }
import ./pairs { Kind, is_kind_of, lanes }
import ./strip { Strip }
import ./terms { across }

// A piece in each lane. Its whole segment runs right from (x0, y0) to (x1, y1).
pub data Row {
  id: [u32; lanes],
  x0: [i32; lanes],
  y0: [i32; lanes],
  x1: [i32; lanes],
  y1: [i32; lanes],
  enter: [F32; lanes],  // The share of the segment that's left of the strip.
  leave: [F32; lanes],  // The share that's left of the strip's right boundary.
  low: [i32; lanes],    // Its least height in the strip, rounded down.
  high: [i32; lanes],   // Its greatest, rounded up.
  tolerance: [F32; lanes],
}

pub inline fn Row.segment(self, k: masks.Lane16) -> Segment {
  Segment(@x0[k], @y0[k], @x1[k], @y1[k])
}

pub inline fn Row.clipped(self, k: masks.Lane16) -> Clipped {
  Clipped {
    enter: @enter[k],
    leave: @leave[k],
    low: @low[k],
    high: @high[k],
    tolerance: @tolerance[k],
  }
}

// Whether lane k has two of the strip's pieces, and b's is no lower than a's.
pub spec fn is_pair(a: Row, b: Row, k: masks.Lane16, strip: Strip) -> Bool {
  a.clipped(k).describes(a.segment(k), strip)
    and b.clipped(k).describes(b.segment(k), strip)
    and a.low[k] <= b.low[k]
}

// Each of these has a bit for each lane.
pub data Estimate {
  near: u16,      // A pair that isn't near surely doesn't meet in the strip.
  crossing: u16,  // If the pair is near, it surely crosses in the strip.
  angled: u16,    // If the pair is near, it surely isn't parallel.
}

pub spec fn Estimate.is_right(self, k: Int, a: Segment, b: Segment, strip: Strip) -> Bool {
  are_right(has_bit(@near, k), has_bit(@crossing, k), has_bit(@angled, k), a, b, strip)
}

spec fn are_right(
  near: Bool,
  crossing: Bool,
  angled: Bool,
  a: Segment,
  b: Segment,
  strip: Strip,
) -> Bool {
  opaque

  strip.has_part_of(a)
    and strip.has_part_of(b)
    and if not near { not strip.owns(a, b) }
    and if near and crossing {
      strip.owns(a, b) and contact(a, b) is :cross(_) and contact(b, a) is :cross(_)
    }
    and if near and angled { across(a.start, a.end, b) != 0 }
}

pub inline fn estimate(a: Row, b: Row) -> Estimate {
  claim every strip: Strip {
    every k in 0..lanes {
      if is_pair(a, b, k, strip) { result.is_right(k, a.segment(k), b.segment(k), strip) }
    }
  }

  claim every k in 0..lanes {
    if b.tolerance[k].is_nan() { not has_bit(result.near, k) }
  }

  var gap = [F32(0); lanes], turn = [F32(0); lanes], tolerance = [F32(0); lanes]
  for k in 0..lanes {
    invariant every i in 0..k {
      identical(gap[i], sides_in_lane(a, b, i).gap())
        and identical(turn[i], sides_in_lane(a, b, i).turn)
        and identical(tolerance[i], a.tolerance[i] + b.tolerance[i])
    }

    sides = Sides.of(a.segment(k), b.segment(k), a.enter[k], a.leave[k])
    (gap[k], turn[k]) = (sides.gap(), sides.turn)
    tolerance[k] = a.tolerance[k] + b.tolerance[k]
  }

  near = bitmask_x16(k => {
    (b.low[k] <= a.high[k]) & (b.x0[k] <= a.x1[k]) & (b.x1[k] >= a.x0[k]) & (gap[k] <= tolerance[k])
  })

  crossing = bitmask_x16(k => gap[k] < -tolerance[k])
  angled = bitmask_x16(k => turn[k].abs() > tolerance[k])
  estimated = Estimate { near, crossing, angled }
  prove every strip: Strip {
    every k in 0..lanes {
      if is_pair(a, b, k, strip) { estimated.is_right(k, a.segment(k), b.segment(k), strip) }
    }
  } by {
    lane_is_right(a, b, k, strip, estimated)
  }

  estimated
}

// Estimates of which side of a's line each end of b is on, and of which side of b's line a is on
// where it enters and leaves the strip. Using those means that only its owner finds a crossing.
data Sides { b_start: F32, b_end: F32, a_enter: F32, a_leave: F32, turn: F32 }

inline fn Sides.of(a: Segment, b: Segment, enter: F32, leave: F32) -> Sides {
  (ux, uy) = (F32(a.end.x -% a.start.x), F32(a.end.y -% a.start.y))
  (px, py) = (F32(b.start.x -% a.start.x), F32(b.start.y -% a.start.y))
  (qx, qy) = (F32(b.end.x -% a.start.x), F32(b.end.y -% a.start.y))
  (b_start, b_end, a_start) = (cross(ux, uy, px, py), cross(ux, uy, qx, qy), cross(px, py, qx, qy))
  turn = b_start - b_end
  Sides {
    b_start,
    b_end,
    a_enter: enter.mul_add(turn, a_start),
    a_leave: leave.mul_add(turn, a_start),
    turn,
  }
}

// It's positive if the pieces are apart, and negative if they cross.
inline fn Sides.gap(self) -> F32 {
  greater(clearance(@b_start, @b_end), clearance(@a_enter, @a_leave))
}

// A pair that's in neither `met` nor `unsure` isn't the strip's.
pub data Verdicts {
  met: u16,              // The pair surely meets, and is the strip's.
  at_left_end: u16 = 0,  // If so, this and the next are the bits of its `pairs.Kind`.
  at_right_end: u16 = 0,
  unsure: u16 = 0,
}

pub spec fn Verdicts.kind(self, k: Int) -> Kind {
  if has_bit(@at_left_end, k) {
    if has_bit(@at_right_end, k) { pairs.both_ends } else { pairs.left_end }
  } else {
    if has_bit(@at_right_end, k) { pairs.right_end } else { pairs.crossing }
  }
}

// Whether lane k's verdict, unless it's unsure, is what the integer tests would have said.
pub spec fn Verdicts.is_right(self, a: Row, b: Row, k: masks.Lane16, strip: Strip) -> Bool {
  is_right_verdict(
    has_bit(@met, k),
    has_bit(@unsure, k),
    @kind(k),
    a.segment(k),
    b.segment(k),
    a.id[k] < b.id[k],
    strip,
  )
}

spec fn is_right_verdict(
  met: Bool,
  unsure: Bool,
  kind: Kind,
  a: Segment,
  b: Segment,
  a_is_first: Bool,
  strip: Strip,
) -> Bool {
  opaque

  met == (strip.owns(a, b) and not unsure)
    and if met {
      if a_is_first { is_kind_of(kind, a, b) } else { is_kind_of(kind, b, a) }
    }
}

pub inline fn Verdicts.kinds(self) -> [Kind; lanes] {
  claim every k in 0..lanes { result[k] == @kind(k) }

  var kinds = [pairs.crossing; lanes]
  for k in 0..lanes {
    kinds[k] |= if u32(@at_left_end) & (u32(1) << k) != 0 { pairs.left_end } else { 0 }
    kinds[k] |= if u32(@at_right_end) & (u32(1) << k) != 0 { pairs.right_end } else { 0 }
  }

  kinds
}

// Settles the near pairs that cross or have an end in common.
pub inline fn judge(a: Row, b: Row, estimated: Estimate, strip: Strip) -> Verdicts {
  claim every k in 0..lanes {
    if estimated.is_right(k, a.segment(k), b.segment(k), strip) { result.is_right(a, b, k, strip) }
  } by {
    judge_one_is_right(
      has_bit(estimated.near, k),
      has_bit(estimated.crossing, k),
      has_bit(estimated.angled, k),
      a.segment(k),
      b.segment(k),
      a.id[k] < b.id[k],
      strip,
    )
  }

  claim (result.met | result.unsure) & ~estimated.near == 0

  (first_x, last_x) = (i32(strip.left), i32(strip.right - 1))
  (near, angled) = (estimated.near, estimated.angled)
  crossing = near & estimated.crossing
  if near == crossing { return Verdicts { met: crossing } }

  // Since both point right, a segment that starts where another ends shares nothing else with it.
  a_then_b = bitmask_x16(k => (a.x1[k] == b.x0[k]) & (a.y1[k] == b.y0[k]))
  b_then_a = bitmask_x16(k => (a.x0[k] == b.x1[k]) & (a.y0[k] == b.y1[k]))
  joined = a_then_b | b_then_a
  first_follows = a_then_b ^ bitmask_x16(k => a.id[k] < b.id[k])

  // Two that have just one end in common may overlap, unless they're at an angle.
  same_start = ~joined & bitmask_x16(k => (a.x0[k] == b.x0[k]) & (a.y0[k] == b.y0[k]))
  same_end = ~joined & bitmask_x16(k => (a.x1[k] == b.x1[k]) & (a.y1[k] == b.y1[k]))
  settled = near & (joined | (same_start & same_end) | ((same_start | same_end) & angled))

  starts_here = bitmask_x16(k => a.x0[k] >= first_x)
  ends_here = bitmask_x16(k => a.x1[k] <= last_x)
  owned = joined | (same_start & starts_here) | (~same_start & ends_here)
  Verdicts {
    met: crossing | (settled & owned),
    at_left_end: same_start | (joined & first_follows),
    at_right_end: same_end | (joined & ~first_follows),
    unsure: near ^ crossing ^ settled,
  }
}

inline fn cross(ux: F32, uy: F32, vx: F32, vy: F32) -> F32 { ux.mul_add(vy, -(uy * vx)) }

// How far both numbers are to one side of zero. It's negative if they're on opposite sides.
inline fn clearance(a: F32, b: F32) -> F32 { greater(lesser(a, b), -greater(a, b)) }
