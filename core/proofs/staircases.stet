// What it means for stairs to be in order, and why one below a piece rules out all that are lower.

import ../geometry { Segment }
import ../height { level_at, levels_keep_order }
import ../piece { Piece }
import ../strip { Strip }
import ../terms { fractions_are_ordered, height_times_run, run_of }
import ./heights { fine_height }
import ./sides { side_after }

pub spec fn is_no_higher(s: Segment, t: Segment, x: Int) -> Bool {
  opaque

  s.start.x < s.end.x
    and t.start.x < t.end.x
    and height_times_run(s, x - s.start.x) * run_of(t)
      <= height_times_run(t, x - t.start.x) * run_of(s)
}

pub spec fn are_in_order_at(stairs: [Piece], x: Int) -> Bool {
  every j in 0..stairs.size {
    every i in 0..j { is_no_higher(stairs[i].segment, stairs[j].segment, x) }
  }
}

// Whether the stairs span the strip, and are in order at both ends of a segment's part of it.
pub spec fn are_in_order_for(stairs: [Piece], s: Segment, strip: Strip) -> Bool {
  opaque

  strip.has_part_of(s)
    and (every stair in stairs { strip.is_spanned_by(stair.segment) })
    and are_in_order_at(stairs, max(s.start.x, strip.left))
    and are_in_order_at(stairs, min(s.end.x, strip.right))
}

pub spec fn is_above(s: Segment, stair: Segment, strip: Strip) -> Bool {
  opaque

  side_after(s, stair, strip.entry(s)) > 0 and side_after(s, stair, strip.exit(s)) > 0
}

pub spec fn is_below(s: Segment, stair: Segment, strip: Strip) -> Bool {
  opaque

  side_after(s, stair, strip.entry(s)) < 0 and side_after(s, stair, strip.exit(s)) < 0
}

// Whether every stair that the segment meets in the strip is in `stairs[from..to]`.
pub spec fn meets_only(s: Segment, stairs: [Piece], from: Int, to: Int, strip: Strip) -> Bool {
  opaque

  every i in 0..stairs.size { from <= i < to or not strip.owns(s, stairs[i].segment) }
}

pub proof fn neighbors_rule_out_the_rest(
  s: Segment,
  stairs: [Piece],
  from: Int,
  to: Int,
  strip: Strip,
) {
  require 0 <= from <= to <= stairs.size, are_in_order_for(stairs, s, strip)
  require from == 0 or is_above(s, stairs[from - 1].segment, strip)
  require to == stairs.size or is_below(s, stairs[to].segment, strip)

  claim meets_only(s, stairs, from, to, strip)

  prove every i in 0..from { not strip.owns(s, stairs[i].segment) } by {
    order_carries_over(s, stairs[i].segment, stairs[from - 1].segment, strip)
  }

  prove every i in to..stairs.size { not strip.owns(s, stairs[i].segment) } by {
    order_carries_over(s, stairs[to].segment, stairs[i].segment, strip)
  }
}

proof fn order_carries_over(s: Segment, lower: Segment, upper: Segment, strip: Strip) {
  require strip.has_part_of(s), lower.start.x < lower.end.x, upper.start.x < upper.end.x
  require lower == upper or is_no_higher(lower, upper, max(s.start.x, strip.left))
  require lower == upper or is_no_higher(lower, upper, min(s.end.x, strip.right))

  claim if is_above(s, upper, strip) { not strip.owns(s, lower) }
  claim if is_below(s, lower, strip) { not strip.owns(s, upper) }

  sides_are_in_order(s, lower, upper, strip.entry(s))
  sides_are_in_order(s, lower, upper, strip.exit(s))
  one_side_is_apart(s, lower, strip)
  one_side_is_apart(s, upper, strip)
}

proof fn one_side_is_apart(s: Segment, stair: Segment, strip: Strip) {
  require strip.has_part_of(s), stair.start.x < stair.end.x

  claim if is_above(s, stair, strip) or is_below(s, stair, strip) { not strip.owns(s, stair) }

  if strip.owns(s, stair) { sides.an_owned_piece_reaches_the_line(s, stair, strip) }
}

// The x coordinate after n steps of a segment's run.
pub spec fn x_after(s: Segment, n: Int) -> Int { min(s.start.x + n, s.end.x) }

proof fn sides_are_in_order(s: Segment, lower: Segment, upper: Segment, n: Int) {
  require s.start.x <= s.end.x, 0 <= n <= run_of(s)
  require lower == upper or is_no_higher(lower, upper, x_after(s, n))

  claim if side_after(s, upper, n) > 0 { side_after(s, lower, n) > 0 }
  claim if side_after(s, lower, n) < 0 { side_after(s, upper, n) < 0 }

  if lower != upper {
    side_compares_heights(s, lower, n)
    side_compares_heights(s, upper, n)
    spec (own, x) = (height_times_run(s, n), x_after(s, n))
    spec low = height_times_run(lower, x - lower.start.x)
    spec high = height_times_run(upper, x - upper.start.x)
    fractions_are_ordered(low, run_of(lower), high, run_of(upper), own, run_of(s))
  }
}

pub proof fn side_compares_heights(s: Segment, stair: Segment, n: Int) {
  require s.start.x <= s.end.x, 0 <= n <= run_of(s), stair.start.x < stair.end.x

  claim side_after(s, stair, n)
    == height_times_run(s, n) * run_of(stair)
      - height_times_run(stair, x_after(s, n) - stair.start.x) * run_of(s)
}

pub proof fn side_follows_fine_heights(s: Segment, stair: Segment, n: Int) {
  require s.start.x <= s.end.x, 0 <= n <= run_of(s)
  require stair.start.x < stair.end.x, stair.start.x <= x_after(s, n) <= stair.end.x

  spec along_stair = x_after(s, n) - stair.start.x

  claim if fine_height(s, n) > fine_height(stair, along_stair) { side_after(s, stair, n) > 0 }
  claim if fine_height(s, n) < fine_height(stair, along_stair) { side_after(s, stair, n) < 0 }

  side_compares_heights(s, stair, n)
  spec (own, other) = (height_times_run(s, n) << 20, height_times_run(stair, along_stair) << 20)
  fractions_are_ordered(other, run_of(stair), fine_height(s, n), 1, own, run_of(s))
  fractions_are_ordered(own, run_of(s), fine_height(stair, along_stair), 1, other, run_of(stair))
}

pub proof fn levels_say_which_is_higher(s: Segment, t: Segment, x: Int) {
  require s.start.x < s.end.x, t.start.x < t.end.x

  claim is_no_higher(s, t, x) == (level_at(s, x) <= level_at(t, x))

  levels_keep_order(
    height_times_run(t, x - t.start.x),
    run_of(t),
    height_times_run(s, x - s.start.x),
    run_of(s),
  )
}

pub proof fn order_holds_between(s: Segment, t: Segment, left: Int, x: Int, right: Int) {
  require is_no_higher(s, t, left), is_no_higher(s, t, right), left <= x <= right

  claim is_no_higher(s, t, x)

  spec slope = terms.rise_of(t) * run_of(s) - terms.rise_of(s) * run_of(t)
  prove slope * (x - left) >= 0 or slope * (right - x) <= 0
}

// A strip doesn't own two that span it if one starts lower and ends no higher, or if they already
// lay along each other before it.
pub proof fn spans_that_arent_owned(s: Segment, t: Segment, strip: Strip) {
  require strip.left < strip.right, strip.is_spanned_by(s), strip.is_spanned_by(t)

  spec at_left = level_at(s, strip.left) - level_at(t, strip.left)
  spec at_right = level_at(s, strip.right) - level_at(t, strip.right)

  claim if at_left < 0 and at_right <= 0 { not strip.owns(s, t) }
  claim if at_left == 0 and at_right == 0 and max(s.start.x, t.start.x) < strip.left {
    not strip.owns(s, t)
  }

  side_follows_levels(s, t, strip.left)
  side_follows_levels(s, t, strip.right)
  if strip.owns(s, t) { sides.an_owned_span_reaches_the_line(s, t, strip) }
}

proof fn side_follows_levels(s: Segment, t: Segment, x: Int) {
  require s.start.x < s.end.x, t.start.x < t.end.x, s.start.x <= x <= s.end.x

  claim (side_after(s, t, x - s.start.x) < 0) == (level_at(s, x) < level_at(t, x))
  claim (side_after(s, t, x - s.start.x) > 0) == (level_at(s, x) > level_at(t, x))

  side_compares_heights(s, t, x - s.start.x)
  levels_say_which_is_higher(s, t, x)
  levels_say_which_is_higher(t, s, x)
}
