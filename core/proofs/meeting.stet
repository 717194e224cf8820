// The algebra behind what's proved about how two segments meet.

part of proved

spec fn is_within(n: Int, limit: Int) -> Bool { 0 <= n <= limit or limit <= n <= 0 }

spec fn is_before(p: Point, q: Point) -> Bool { p.x < q.x or (p.x == q.x and p.y <= q.y) }

spec fn is_between(s: Segment, p: Point) -> Bool {
  (is_before(s.start, p) and is_before(p, s.end)) or (is_before(s.end, p) and is_before(p, s.start))
}

// Says when each end of b is on a, in the terms that `contact` uses.
proof fn ends_on_other(a: Segment, b: Segment) {
  spec whole = across(a.start, a.end, b)
  spec along = across(a.start, b.start, b)

  claim is_on(a, a.start) and is_on(a, a.end)
  claim every p in [b.start, b.end] {
    is_on(a, p) == (turn(a, p.x, p.y, 1) == 0 and is_between(a, p))
      and if whole != 0 {
        is_on(a, p) == (turn(a, p.x, p.y, 1) == 0 and is_within(along, whole))
      }
      and if whole == 0 and is_on(a, p) { along == 0 }
  }

  on_by_order(a, b.start)  // `contact` goes by the points' order, and not by a box.
  on_by_order(a, b.end)    // Both ends are treated alike.
  on_by_share(a, b.start, b)
  on_by_share(a, b.end, b)
}

proof fn lines_meet_once(a: Segment, b: Segment, p: Point, q: Point) {
  require is_on(a, p), is_on(b, p), is_on(a, q), is_on(b, q)

  claim across(a.start, a.end, b) == 0 or p == q

  prove (p.x - q.x) * across(a.start, a.end, b) == 0
  prove (p.y - q.y) * across(a.start, a.end, b) == 0
}

proof fn lines_meet_within(a: Segment, b: Segment, x: Int, y: Int, d: Int) {
  require passes_through(a, x, y, d), turn(b, x, y, d) == 0, across(a.start, a.end, b) != 0

  spec whole = across(a.start, a.end, b)
  spec along = across(a.start, b.start, b)

  claim is_within(along, whole)

  in_proportion(x - a.start.x * d, (a.end.x - a.start.x) * d, along, whole)
  in_proportion(y - a.start.y * d, (a.end.y - a.start.y) * d, along, whole)
}

proof fn parallels_are_in_line(a: Segment, b: Segment, x: Int, y: Int, d: Int) {
  require passes_through(a, x, y, d), turn(b, x, y, d) == 0, across(a.start, a.end, b) == 0

  claim across(a.start, b.start, b) == 0

  spec gap = across(a.start, b.start, b)
  if a.start.x != a.end.x {
    prove (a.end.x - a.start.x) * d * gap == 0
  } else if a.start.y != a.end.y {
    prove (a.end.y - a.start.y) * d * gap == 0
  } else {
    prove x == a.start.x * d and y == a.start.y * d
  }
}

proof fn ends_interleave(a: Segment, b: Segment, x: Int, y: Int, d: Int) {
  require passes_through(a, x, y, d), passes_through(b, x, y, d)
  require is_before(a.start, a.end), is_before(b.start, b.end)

  claim is_before(a.start, b.end)

  prove a.start.x * d < x or a.start.y * d <= y
  prove x < b.end.x * d or y <= b.end.y * d
}

proof fn on_by_order(s: Segment, p: Point) {
  claim is_on(s, p) == (turn(s, p.x, p.y, 1) == 0 and is_between(s, p))
}

proof fn on_by_share(s: Segment, p: Point, other: Segment) {
  spec whole = across(s.start, s.end, other)
  spec along = across(s.start, p, other)

  claim if whole != 0 {
    is_on(s, p) == (turn(s, p.x, p.y, 1) == 0 and is_within(along, whole))
  }

  claim if whole == 0 and is_on(s, p) { along == 0 }

  if turn(s, p.x, p.y, 1) == 0 {
    prove (p.x - s.start.x) * whole == (s.end.x - s.start.x) * along
    prove (p.y - s.start.y) * whole == (s.end.y - s.start.y) * along
    if whole != 0 {
      in_proportion(p.x - s.start.x, s.end.x - s.start.x, along, whole)  // It's usually x.

      // If the segment is vertical, it's y that decides.
      in_proportion(p.y - s.start.y, s.end.y - s.start.y, along, whole)
    }
  }
}

// If n / limit is along / whole, they're both between 0 and 1, or neither is.
proof fn in_proportion(n: Int, limit: Int, along: Int, whole: Int) {
  require whole != 0, n * whole == limit * along

  claim if limit == 0 { n == 0 } else { is_within(n, limit) == is_within(along, whole) }
  claim if along == 0 { n == 0 }
  claim if along == whole { n == limit }
}
