// Tests sixteen pairs of pieces at once.
//
// Cross products are estimated in floats, and an estimate's sign is used only if it's further from
// zero than rounding could have taken it. Shared ends are compared as integers. Any pair that's
// still in doubt is left to `geometry.contact`, so no answer depends on rounding.

import masks { bitmask_x16 }
import ./clipping { greater, lesser }
import ./pairs { Kind, lanes }
import ./strip { Strip }

// A piece in each lane. Its whole segment runs right from (x0, y0) to (x1, y1).
pub data Row {
  id: [u32; lanes],
  x0: [i32; lanes],
  y0: [i32; lanes],
  x1: [i32; lanes],
  y1: [i32; lanes],
  enter: [F32; lanes],  // The share of the segment that's left of the strip.
  leave: [F32; lanes],  // The share that's left of the strip's right edge.
  low: [i32; lanes],    // Its least height in the strip, rounded down.
  high: [i32; lanes],   // Its greatest, rounded up.
  tolerance: [F32; lanes],
}

// Each of these has a bit for each lane.
pub data Estimate {
  near: u16,      // A pair that isn't near surely doesn't meet in the strip.
  crossing: u16,  // If the pair is near, it surely crosses in the strip.
  angled: u16,    // If the pair is near, it surely isn't parallel.
}

// No piece in `b` may be lower than the one in the same lane of `a`.
pub inline fn estimate(a: Row, b: Row) -> Estimate {
  var gap = [F32(0); lanes], turn = [F32(0); lanes], tolerance = [F32(0); lanes]
  for k in 0..lanes {
    (ux, uy) = (F32(a.x1[k] -% a.x0[k]), F32(a.y1[k] -% a.y0[k]))
    (px, py) = (F32(b.x0[k] -% a.x0[k]), F32(b.y0[k] -% a.y0[k]))
    (qx, qy) = (F32(b.x1[k] -% a.x0[k]), F32(b.y1[k] -% a.y0[k]))

    // These say which side of a's line each end of b is on.
    b_start = cross(ux, uy, px, py)
    b_end = cross(ux, uy, qx, qy)
    turn[k] = b_start - b_end

    // Using a's ends within the strip means that a crossing is found only by its owner.
    a_start = cross(px, py, qx, qy)
    a_enter = a.enter[k].mul_add(turn[k], a_start)
    a_leave = a.leave[k].mul_add(turn[k], a_start)
    gap[k] = greater(clearance(b_start, b_end), clearance(a_enter, a_leave))
    tolerance[k] = a.tolerance[k] + b.tolerance[k]
  }

  near = bitmask_x16(k => {
    (b.low[k] <= a.high[k]) & (b.x0[k] <= a.x1[k]) & (b.x1[k] >= a.x0[k]) & (gap[k] <= tolerance[k])
  })

  Estimate {
    near,
    crossing: bitmask_x16(k => gap[k] < -tolerance[k]),
    angled: bitmask_x16(k => turn[k].abs() > tolerance[k]),
  }
}

// A pair that's in neither `met` nor `unsure` isn't the strip's.
pub data Verdicts {
  met: u16,              // The pair surely meets, and is the strip's.
  at_left_end: u16 = 0,  // If so, this and the next are the bits of its `pairs.Kind`.
  at_right_end: u16 = 0,
  unsure: u16 = 0,
}

pub inline fn Verdicts.kinds(self) -> [Kind; lanes] {
  var kinds = [pairs.crossing; lanes]
  for k in 0..lanes {
    kinds[k] |= if u32(@at_left_end) & (u32(1) << k) != 0 { pairs.left_end } else { 0 }
    kinds[k] |= if u32(@at_right_end) & (u32(1) << k) != 0 { pairs.right_end } else { 0 }
  }

  kinds
}

// Settles the near pairs that cross or have an end in common.
pub inline fn judge(a: Row, b: Row, estimated: Estimate, strip: Strip) -> Verdicts {
  (first_x, last_x) = (i32(strip.left), i32(strip.right - 1))
  (near, angled) = (estimated.near, estimated.angled)
  crossing = near & estimated.crossing
  if near == crossing { return Verdicts { met: crossing } }

  // Since both point right, a segment that starts where another ends shares nothing else with it.
  a_then_b = bitmask_x16(k => (a.x1[k] == b.x0[k]) & (a.y1[k] == b.y0[k]))
  b_then_a = bitmask_x16(k => (a.x0[k] == b.x1[k]) & (a.y0[k] == b.y1[k]))
  joined = a_then_b | b_then_a
  first_follows = a_then_b ^ bitmask_x16(k => a.id[k] < b.id[k])

  // Two that have just one end in common may overlap, unless they're at an angle.
  same_start = ~joined & bitmask_x16(k => (a.x0[k] == b.x0[k]) & (a.y0[k] == b.y0[k]))
  same_end = ~joined & bitmask_x16(k => (a.x1[k] == b.x1[k]) & (a.y1[k] == b.y1[k]))
  settled = near & (joined | (same_start & same_end) | ((same_start | same_end) & angled))

  starts_here = bitmask_x16(k => a.x0[k] >= first_x)
  ends_here = bitmask_x16(k => a.x1[k] <= last_x)
  owned = joined | (same_start & starts_here) | (~same_start & ends_here)
  Verdicts {
    met: crossing | (settled & owned),
    at_left_end: same_start | (joined & first_follows),
    at_right_end: same_end | (joined & ~first_follows),
    unsure: near ^ crossing ^ settled,
  }
}

inline fn cross(ux: F32, uy: F32, vx: F32, vy: F32) -> F32 { ux.mul_add(vy, -(uy * vx)) }

// How far both numbers are to one side of zero. It's negative if they're on opposite sides.
inline fn clearance(a: F32, b: F32) -> F32 { greater(lesser(a, b), -greater(a, b)) }
