// What's proved about how two segments meet.

part of proved

// Whether b's ends are strictly on opposite sides of a's line.
spec fn separates(a: Segment, b: Segment) -> Bool {
  first = turn(a, b.start.x, b.start.y, 1)
  second = turn(a, b.end.x, b.end.y, 1)
  first < 0 < second or second < 0 < first
}

pub proof fn crossings_are_exact(a: Segment, b: Segment) {
  claim (meeting(a, b) is some(:cross(_))) == (separates(a, b) and separates(b, a))
}

pub proof fn a_crossing_is_on_both_in_lowest_terms(a: Segment, b: Segment) {
  claim if meeting(a, b) is some(:cross(p)) { p.is_on(a) and p.is_on(b) and p.is_reduced() }

  // So the claims about cut points apply to it.
  claim if meeting(a, b) is some(:cross(p)) { p.could_cut(a) and p.could_cut(b) }

  if meeting(a, b) is some(:cross(p)) { exact.a_crossing_is_on_both(a, b, p) }
}

pub proof fn a_touch_is_an_end_on_both(a: Segment, b: Segment) {
  claim if meeting(a, b) is some(:touch(p)) {
    is_on(a, p) and is_on(b, p) and (is_end(a, p) or is_end(b, p))
  }

  ends_on_other(a, b)
  ends_on_other(b, a)
}

pub proof fn an_overlap_is_on_both(a: Segment, b: Segment) {
  claim if meeting(a, b) is some(:overlap(s)) {
    s.start != s.end
      and is_on(a, s.start)
      and is_on(b, s.start)
      and is_on(a, s.end)
      and is_on(b, s.end)
  }

  ends_on_other(a, b)
  ends_on_other(b, a)
}

// The point (x / d, y / d) may be any fraction.
pub proof fn no_shared_point_is_missed(a: Segment, b: Segment, x: Int, y: Int, d: Int) {
  require passes_through(a, x, y, d), passes_through(b, x, y, d)

  claim meeting(a, b) is not none

  if across(a.start, a.end, b) != 0 {
    lines_meet_within(a, b, x, y, d)
    lines_meet_within(b, a, x, y, d)
  } else {
    parallels_are_in_line(a, b, x, y, d)
    parallels_are_in_line(b, a, x, y, d)
    ends_interleave(rightward(a), rightward(b), x, y, d)
    ends_interleave(rightward(b), rightward(a), x, y, d)
  }
}

// So an overlap isn't taken for a touch, and it's reported in full.
pub proof fn no_shared_end_is_missed(a: Segment, b: Segment, p: Point) {
  require is_end(a, p) or is_end(b, p), is_on(a, p), is_on(b, p)

  claim match meeting(a, b) {
    none | some(:cross(_)) => false
    some(:touch(point)) => p == point
    some(:overlap(stretch)) => is_end(stretch, p)
  }

  if contact(a, b) is :touch(point) {
    a_touch_is_an_end_on_both(a, b)
    lines_meet_once(a, b, p, point)
  }

  ends_on_other(a, b)
  ends_on_other(b, a)
}

// This says what it means for an entry in the list to be true of its segments.
pub proof fn what_is_listed_is_on_both(each: Intersection, segments: [Segment]) {
  require each.first < each.second < segments.size, each.is_true_of(segments)

  spec (a, b) = (segments[each.first], segments[each.second])

  claim match each.meeting {
    :cross(p) => p.is_on(a) and p.is_on(b) and meeting(a, b) is some(:cross(_))
    :touch(p) => is_on(a, p) and is_on(b, p) and (is_end(a, p) or is_end(b, p))
    :overlap(_) => meeting(a, b) == each.meeting
  }

  if each.meeting is :cross(p) { exact.a_crossing_is_on_both(a, b, p) }
  a_touch_is_an_end_on_both(a, b)
}
