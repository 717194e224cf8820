// Shows that the stairs are in order, and that the pairs that they don't try aren't the strip's.

part of stairs

import ../terms { fractions_are_ordered, height_times_run, run_of }
import ./sides { side_after }

spec fn Span.is_proper(self) -> Bool { @left.part < @left.run and @right.part < @right.run }

spec fn Span.is_of(self, s: Segment, strip: Strip) -> Bool {
  @is_proper()
    and strip.left < strip.right
    and strip.is_spanned_by(s)
    and @left.level() == level_at(s, strip.left)
    and @right.level() == level_at(s, strip.right)
}

spec fn Span.is_among(self, pieces: [Piece], strip: Strip) -> Bool {
  @at < pieces.size and @is_of(pieces[@at].segment, strip)
}

spec fn are_spans_of(spans: [Span], pieces: [Piece], strip: Strip) -> Bool {
  spans.size == pieces.size and every k, span in spans { span.is_of(pieces[k].segment, strip) }
}

spec fn is_in_order(a: Span, b: Span) -> Bool {
  a.left.level() < b.left.level()
    or (a.left.level() == b.left.level() and a.right.level() >= b.right.level())
}

spec fn are_level(a: Span, b: Span) -> Bool {
  a.left.level() == b.left.level() and a.right.level() == b.right.level()
}

spec fn are_sorted(spans: [Span]) -> Bool {
  every j in 0..spans.size {
    every i in 0..j { is_in_order(spans[i], spans[j]) }
  }
}

spec fn is_step_up(a: Span, b: Span) -> Bool {
  is_in_order(a, b) and a.right.level() <= b.right.level()
}

spec fn is_staircase(spans: [Span]) -> Bool {
  every j in 0..spans.size {
    every i in 0..j { is_step_up(spans[i], spans[j]) }
  }
}

spec fn are_steps_below(step_below: [u32?], spans: [Span]) -> Bool {
  step_below.size <= spans.size and every i, below in step_below {
    if below is some(j) { j < i and is_step_up(spans[j], spans[i]) }
  }
}

// Whether `order` has the first `count` spans, from bottom to top at the right boundary.
spec fn is_order_at_right(order: [u32], spans: [Span], count: Int) -> Bool {
  (every k in order { k < min(count, spans.size) })
    and (every i in 0..count {
      any k in order { k == i }
    })
    and every j in 0..order.size {
      every i in 0..j {
        spans[order[i]].right.level() <= spans[order[j]].right.level()
      }
    }
}

spec fn has_met(strip: Strip, piece: Piece, stairs: [Piece], found: Pairs) -> Bool {
  every stair in stairs { is_dealt_with(strip, piece, stair, found) }
}

// Whether each of the first `count` that starts on the left boundary has met those that lie along
// it.
spec fn have_met_those_along(
  strip: Strip,
  pieces: [Piece],
  spans: [Span],
  count: Int,
  found: Pairs,
) -> Bool {
  count <= pieces.size == spans.size and every i in 0..count {
    every j in 0..pieces.size {
      if pieces[i].segment.start.x >= strip.left and are_level(spans[i], spans[j]) {
        is_dealt_with(strip, pieces[i], pieces[j], found)
      }
    }
  }
}

// Whether each of the first `count` has met the earlier ones that are higher at the right boundary.
spec fn have_met_those_passed(
  strip: Strip,
  pieces: [Piece],
  spans: [Span],
  count: Int,
  found: Pairs,
) -> Bool {
  count <= pieces.size == spans.size and every i in 0..count {
    every j in 0..i {
      spans[j].right.level() <= spans[i].right.level()
        or is_dealt_with(strip, pieces[i], pieces[j], found)
    }
  }
}

// Whether (x, y) is where a segment is after n steps of its run.
spec fn is_after(x: Int, y: Height, s: Segment, n: Int) -> Bool {
  opaque

  x == staircases.x_after(s, n) and y.equals(height_times_run(s, n), run_of(s))
}

proof fn sorted_spans_are_in_order(strip: Strip, stairs: [Piece], spans: [Span]) {
  require are_spans_of(spans, stairs, strip), are_sorted(spans)

  claim staircases.are_in_order_at(stairs, strip.left)

  prove every j in 0..stairs.size {
    every i in 0..j {
      staircases.is_no_higher(stairs[i].segment, stairs[j].segment, strip.left)
    }
  } by {
    staircases.levels_say_which_is_higher(stairs[i].segment, stairs[j].segment, strip.left)
  }
}

proof fn a_staircase_is_in_order(strip: Strip, stairs: [Piece], spans: [Span], pieces: [Piece]) {
  require are_spans_of(spans, stairs, strip), is_staircase(spans), are_in(strip, pieces)

  claim every piece in pieces { are_in_order_for(stairs, piece.segment, strip) } by {
    a_staircase_is_in_order_at(strip, stairs, spans, max(piece.segment.start.x, strip.left))
  }
}

proof fn a_staircase_is_in_order_at(strip: Strip, stairs: [Piece], spans: [Span], x: Int) {
  require are_spans_of(spans, stairs, strip), is_staircase(spans), strip.left <= x <= strip.right

  claim staircases.are_in_order_at(stairs, x)

  prove every j in 0..stairs.size {
    every i in 0..j {
      staircases.is_no_higher(stairs[i].segment, stairs[j].segment, x)
    }
  } by {
    spec (lower, upper) = (stairs[i].segment, stairs[j].segment)
    staircases.levels_say_which_is_higher(lower, upper, strip.left)
    staircases.levels_say_which_is_higher(lower, upper, strip.right)
    staircases.order_holds_between(lower, upper, strip.left, x, strip.right)
  }
}

proof fn other_spans_arent_owned(strip: Strip, pieces: [Piece], spans: [Span], found: Pairs) {
  require are_spans_of(spans, pieces, strip), are_sorted(spans)
  require have_met_those_along(strip, pieces, spans, pieces.size, found)
  require have_met_those_passed(strip, pieces, spans, pieces.size, found)

  claim every piece in pieces { has_met(strip, piece, pieces, found) }

  prove every j in 0..pieces.size {
    every i in 0..j { is_dealt_with(strip, pieces[i], pieces[j], found) }
  } by {
    staircases.spans_that_arent_owned(pieces[i].segment, pieces[j].segment, strip)
  }
}

proof fn only_others_are_left(
  strip: Strip,
  pieces: [Piece],
  stairs: [Piece],
  left: [Piece],
  found: Pairs,
) {
  require every stair in stairs { has_met(strip, stair, stairs, found) }
  require every piece in pieces {
    stairs.has(piece) or (left.has(piece) and has_met(strip, piece, stairs, found))
  }

  claim leaves_only(strip, pieces, left, found)
}

proof fn ends_give_sides(
  strip: Strip,
  s: Segment,
  stair: Segment,
  x0: i32,
  y0: Height,
  x1: i32,
  y1: Height,
) {
  require strip.has_part_of(s), strip.is_spanned_by(stair)
  require is_after(x0, y0, s, strip.entry(s)), is_after(x1, y1, s, strip.exit(s))

  spec (first, last) = (compare_line(stair, x0, y0), compare_line(stair, x1, y1))

  claim if first < 0 and last < 0 { staircases.is_above(s, stair, strip) }
  claim if first > 0 and last > 0 { staircases.is_below(s, stair, strip) }

  an_end_gives_a_side(s, stair, strip.entry(s), x0, y0)
  an_end_gives_a_side(s, stair, strip.exit(s), x1, y1)
}

proof fn an_end_gives_a_side(s: Segment, stair: Segment, n: Int, x: i32, y: Height) {
  require s.start.x <= s.end.x,
    0 <= n <= run_of(s),
    stair.start.x < stair.end.x,
    is_after(x, y, s, n)

  claim if compare_line(stair, x, y) < 0 { side_after(s, stair, n) > 0 }
  claim if compare_line(stair, x, y) > 0 { side_after(s, stair, n) < 0 }

  staircases.side_compares_heights(s, stair, n)
  spec (own, other) = (height_times_run(s, n), height_times_run(stair, x - stair.start.x))
  fractions_are_ordered(other, run_of(stair), y.times_run(), y.run, own, run_of(s))
  fractions_are_ordered(own, run_of(s), y.times_run(), y.run, other, run_of(stair))
}
