// Shows that `judge` agrees with the integer tests about segments with an end in common.

part of row

import ../terms { points_right }

// What `judge` does in one lane, as `met`, `unsure` and the kind.
spec fn judge_one(
  near: Bool,
  crossing: Bool,
  angled: Bool,
  a: Segment,
  b: Segment,
  a_is_first: Bool,
  strip: Strip,
) -> (Bool, Bool, Kind) {
  if not near { return (false, false, pairs.crossing) }
  if crossing { return (true, false, pairs.crossing) }
  if a.end == b.start {
    return (true, false, if a_is_first { pairs.right_end } else { pairs.left_end })
  }

  if b.end == a.start {
    return (true, false, if a_is_first { pairs.left_end } else { pairs.right_end })
  }

  if a == b { return (a.start.x >= strip.left, false, pairs.both_ends) }
  if angled and a.start == b.start { return (a.start.x >= strip.left, false, pairs.left_end) }
  if angled and a.end == b.end { return (a.end.x < strip.right, false, pairs.right_end) }
  (false, true, pairs.crossing)
}

proof fn judge_one_is_right(
  near: Bool,
  crossing: Bool,
  angled: Bool,
  a: Segment,
  b: Segment,
  a_is_first: Bool,
  strip: Strip,
) {
  require are_right(near, crossing, angled, a, b, strip)

  spec verdict = judge_one(near, crossing, angled, a, b, a_is_first, strip)
  spec (met, unsure, kind) = (verdict.0, verdict.1, verdict.2)

  claim every given: Kind {
    if given == kind or not met {
      is_right_verdict(met, unsure, given, a, b, a_is_first, strip)
    }
  }

  claim if near and crossing {
    a.start != b.start and a.start != b.end and a.end != b.start and a.end != b.end
  }

  shared_ends_meet(a, b)
}

proof fn shared_ends_meet(a: Segment, b: Segment) {
  require points_right(a), points_right(b)

  spec is_angled = across(a.start, a.end, b) != 0

  claim if a.end == b.start or (a.end == b.end and is_angled) { contact(a, b) == :touch(a.end) }
  claim if a.start == b.end or (a.start == b.start and is_angled) {
    contact(a, b) == :touch(a.start)
  }

  claim if a == b and a.start != a.end { contact(a, b) == :overlap(a) }
}
