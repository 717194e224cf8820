// Says which strip owns a pair, in terms of the sides of each one's line that the other is on.
// Everything here is exact.

import ../geometry { Segment, contact }
import ../strip { Strip }
import ../terms { across, height_times_run, points_right, rise_of, run_of }
import ./heights { fine_height }

// Positive if b's start is to the left of a's line.
pub spec fn side_of_start(a: Segment, b: Segment) -> Int { -across(a.start, b.start, a) }

pub spec fn side_of_end(a: Segment, b: Segment) -> Int { -across(a.start, b.end, a) }

// Positive if a is to the left of b's line, after n steps of its run.
pub spec fn side_after(a: Segment, b: Segment, n: Int) -> Int {
  across(a.start, b.start, b) * run_of(a) - n * across(a.start, a.end, b)
}

pub spec fn have_one_sign(m: Int, n: Int) -> Bool { (m > 0 and n > 0) or (m < 0 and n < 0) }

pub proof fn opposite_sides_cross(a: Segment, b: Segment, strip: Strip) {
  require strip.has_part_of(a)
  require have_one_sign(side_of_start(a, b), -side_of_end(a, b))
  require have_one_sign(side_after(a, b, strip.entry(a)), -side_after(a, b, strip.exit(a)))

  claim contact(a, b) is :cross(_) and contact(b, a) is :cross(_) and strip.owns(a, b)

  spec (along, whole) = (across(a.start, b.start, b), across(a.start, a.end, b))
  if whole > 0 {
    strictly_between_is_in_strip(a, strip, along, whole)
  } else {
    strictly_between_is_in_strip(a, strip, -along, -whole)
  }
}

proof fn strictly_between_is_in_strip(s: Segment, strip: Strip, along: Int, whole: Int) {
  require strip.has_part_of(s), whole >= 0
  require have_one_sign(
    along * run_of(s) - strip.entry(s) * whole,
    strip.exit(s) * whole - along * run_of(s),
  )

  claim 0 < along < whole and is_in_strip(s, strip, along, whole)
}

spec fn is_in_strip(s: Segment, strip: Strip, along: Int, whole: Int) -> Bool {
  strip.left * whole <= s.start.x * whole + (s.end.x - s.start.x) * along < strip.right * whole
}

// A point that's `of_a / whole` of the way along a, and `of_b / whole` of the way along b.
spec data Shares { of_a: Int, of_b: Int, whole: Int }

spec fn meet_at(a: Segment, b: Segment, at: Shares) -> Bool {
  at.whole > 0
    and 0 <= at.of_a <= at.whole
    and 0 <= at.of_b <= at.whole
    and (b.start.x - a.start.x) * at.whole
      == (a.end.x - a.start.x) * at.of_a - (b.end.x - b.start.x) * at.of_b
    and (b.start.y - a.start.y) * at.whole == rise_of(a) * at.of_a - rise_of(b) * at.of_b
}

// The leftmost point of two segments that meet. If they're in line, it's the later of their starts.
spec fn first_shared(a: Segment, b: Segment) -> Shares {
  opaque

  whole = across(a.start, a.end, b)
  (of_a, of_b) = (across(a.start, b.start, b), across(a.start, b.start, a))
  if whole > 0 { return Shares { of_a, of_b, whole } }
  if whole < 0 { return Shares { of_a: -of_a, of_b: -of_b, whole: -whole } }

  (x, y) = (b.start.x - a.start.x, b.start.y - a.start.y)
  if x > 0 {
    return Shares { of_a: x, of_b: 0, whole: a.end.x - a.start.x }
  }

  if x < 0 {
    return Shares { of_a: 0, of_b: -x, whole: b.end.x - b.start.x }
  }

  if y > 0 { return Shares { of_a: y, of_b: 0, whole: rise_of(a) } }
  if y < 0 { return Shares { of_a: 0, of_b: -y, whole: rise_of(b) } }
  Shares { of_a: 0, of_b: 0, whole: 1 }
}

proof fn an_owner_has_a_shared_point(a: Segment, b: Segment, strip: Strip) {
  require points_right(a), points_right(b), contact(a, b) is not :apart

  spec at = first_shared(a, b)

  claim meet_at(a, b, at) and is_in_strip(a, strip, at.of_a, at.whole) == strip.owns(a, b)

  contact_is_first_shared(a, b)
  match contact(a, b) {
    :touch(point) => scaling_keeps_order(strip.left, point.x, strip.right, at.whole)
    :overlap(stretch) => scaling_keeps_order(strip.left, stretch.start.x, strip.right, at.whole)
    :cross(_) | :apart => {}
  }
}

proof fn contact_is_first_shared(a: Segment, b: Segment) {
  require points_right(a), points_right(b), contact(a, b) is not :apart

  spec at = first_shared(a, b)
  spec x = a.start.x * at.whole + (a.end.x - a.start.x) * at.of_a

  claim meet_at(a, b, at)
  claim if contact(a, b) is :touch(point) { x == point.x * at.whole }
  claim if contact(a, b) is :overlap(stretch) { x == stretch.start.x * at.whole }
  claim if contact(a, b) is :cross(share) { share.along == at.of_a and share.whole == at.whole }

  spec whole = across(a.start, a.end, b)
  spec (of_a, of_b) = (across(a.start, b.start, b), across(a.start, b.start, a))
  if whole > 0 { prove at == Shares { of_a, of_b, whole } }
}

proof fn scaling_keeps_order(left: Int, x: Int, right: Int, factor: Int) {
  require factor > 0

  claim (left * factor <= x * factor < right * factor) == (left <= x < right)
}

pub proof fn either_order_has_one_owner(a: Segment, b: Segment, strip: Strip) {
  require points_right(a), points_right(b), strip.owns(a, b)

  claim strip.owns(b, a) and strip.is_reached_by(a) and strip.is_reached_by(b)

  spec (at, swapped) = (first_shared(a, b), first_shared(b, a))
  prove swapped == Shares { of_a: at.of_b, of_b: at.of_a, whole: at.whole }
  an_owner_has_a_shared_point(a, b, strip)
  a_point_in_a_strip_reaches_it(a, strip, at.of_a, at.whole)
  a_point_in_a_strip_reaches_it(b, strip, at.of_b, at.whole)
}

proof fn a_point_in_a_strip_reaches_it(s: Segment, strip: Strip, along: Int, whole: Int) {
  require points_right(s), whole > 0, 0 <= along <= whole, is_in_strip(s, strip, along, whole)

  claim strip.is_reached_by(s)
}

pub proof fn an_owned_pair_is_near(a: Segment, b: Segment, strip: Strip) {
  require strip.has_part_of(a), strip.has_part_of(b), strip.owns(a, b)

  claim not have_one_sign(side_of_start(a, b), side_of_end(a, b))
  claim not have_one_sign(side_after(a, b, strip.entry(a)), side_after(a, b, strip.exit(a)))
  claim b.start.x <= a.end.x and a.start.x <= b.end.x
  claim min(fine_height(b, strip.entry(b)), fine_height(b, strip.exit(b)))
    <= max(fine_height(a, strip.entry(a)), fine_height(a, strip.exit(a)))

  an_owner_has_a_shared_point(a, b, strip)
  boxes_overlap(a, b, strip, first_shared(a, b))
}

pub proof fn an_owned_piece_reaches_the_line(a: Segment, b: Segment, strip: Strip) {
  require strip.has_part_of(a), points_right(b), strip.owns(a, b)

  claim not have_one_sign(side_after(a, b, strip.entry(a)), side_after(a, b, strip.exit(a)))

  an_owner_has_a_shared_point(a, b, strip)
  sides_straddle(a, b, strip, first_shared(a, b))
}

pub proof fn an_owned_span_reaches_the_line(a: Segment, b: Segment, strip: Strip) {
  require strip.left < strip.right, strip.is_spanned_by(a), points_right(b), strip.owns(a, b)

  spec (entry, exit) = (strip.left - a.start.x, strip.right - a.start.x)
  spec (first, last) = (side_after(a, b, entry), side_after(a, b, exit))

  claim first >= 0 or last > 0
  claim if first == 0 and last == 0 { max(a.start.x, b.start.x) >= strip.left }

  an_owner_has_a_shared_point(a, b, strip)
}

proof fn sides_straddle(a: Segment, b: Segment, strip: Strip, at: Shares) {
  require strip.has_part_of(a), meet_at(a, b, at), is_in_strip(a, strip, at.of_a, at.whole)

  claim not have_one_sign(side_of_start(a, b), side_of_end(a, b))
  claim not have_one_sign(side_after(a, b, strip.entry(a)), side_after(a, b, strip.exit(a)))

  spec (along, whole) = (across(a.start, b.start, b), across(a.start, a.end, b))
  prove side_of_start(a, b) * at.whole + at.of_b * whole == 0
  stays_positive(side_of_start(a, b), whole, 0, 1, 1, at.of_b, at.whole)
  stays_positive(-side_of_start(a, b), -whole, 0, 1, 1, at.of_b, at.whole)

  prove along * at.whole - at.of_a * whole == 0
  in_strip_is_between(a, strip, at.of_a, at.whole)
}

proof fn boxes_overlap(a: Segment, b: Segment, strip: Strip, at: Shares) {
  require strip.has_part_of(a), strip.has_part_of(b)
  require meet_at(a, b, at), is_in_strip(a, strip, at.of_a, at.whole)

  spec bottom = min(fine_height(b, strip.entry(b)), fine_height(b, strip.exit(b)))
  spec top = max(fine_height(a, strip.entry(a)), fine_height(a, strip.exit(a)))

  claim b.start.x <= a.end.x and a.start.x <= b.end.x
  claim bottom <= top

  prove 0 <= (a.end.x - a.start.x) * at.of_a <= (a.end.x - a.start.x) * at.whole
  prove 0 <= (b.end.x - b.start.x) * at.of_b <= (b.end.x - b.start.x) * at.whole
  height_is_within(a, strip, at.of_a, at.whole, top + 1)
  height_is_within(b, strip, at.of_b, at.whole, bottom)
}

proof fn height_is_within(s: Segment, strip: Strip, along: Int, whole: Int, level: Int) {
  require strip.has_part_of(s), whole > 0, 0 <= along <= whole, is_in_strip(s, strip, along, whole)

  spec (first, last) = (fine_height(s, strip.entry(s)), fine_height(s, strip.exit(s)))
  spec height = (s.start.y * whole + rise_of(s) * along) << 20

  claim if max(first, last) < level { height < level * whole }
  claim if min(first, last) >= level { height >= level * whole }

  in_strip_is_between(s, strip, along, whole)
  heights.compares_as_exact(s, strip.entry(s), level)
  heights.compares_as_exact(s, strip.exit(s), level)
}

proof fn in_strip_is_between(s: Segment, strip: Strip, along: Int, whole: Int) {
  require strip.has_part_of(s), whole > 0, 0 <= along <= whole, is_in_strip(s, strip, along, whole)

  claim strip.entry(s) * whole <= along * run_of(s) <= strip.exit(s) * whole
}

// If `start + slope * t` is positive at `first / run` and at `last / run`, it's positive at
// `along / whole` between them. If it's positive at neither, it isn't there.
proof fn stays_positive(
  start: Int,
  slope: Int,
  first: Int,
  last: Int,
  run: Int,
  along: Int,
  whole: Int,
) {
  require run > 0, whole > 0, first * whole <= along * run <= last * whole

  spec (at_first, at_last) = (start * run + first * slope, start * run + last * slope)
  spec between = start * whole + along * slope

  claim if at_first > 0 and at_last > 0 { between > 0 }
  claim if at_first <= 0 and at_last <= 0 { between <= 0 }
}
