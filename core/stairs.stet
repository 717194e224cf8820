// Deals with segments that span a whole strip, which no amount of splitting would thin out.
//
// Those that don't cross each other in the strip are stacked like stairs, so a binary search finds
// the ones that any other piece meets. The stairs are then finished, and aren't handed on to the
// strip's halves. Every spanning piece that is handed on meets a stair, so its cost is paid for by
// an intersection. The idea is from Balaban, "An optimal algorithm for finding segments
// intersections" (1995).

part proofs/stairs

import parallel
import ./gaps
import ./geometry { Point, Segment, points_left }
import ./height { Height, compare, compare_line, height_at, level_at }
import ./pairs { Pairs }
import ./piece { Piece, add_if_owned, are_in, is_dealt_with, leaves_only }
import ./proofs/staircases { are_in_order_for, meets_only }
import ./strip { Strip }

// A spanning piece, by its place in the strip's list, and its heights at the strip's boundaries.
data Span { at: u32, left: Height, right: Height }

// Removes as many spanning pieces as don't cross each other, and adds the pairs that they're in to
// `found`. The other pieces keep their order.
pub fn remove_stairs(strip: Strip, edit pieces: List<Piece>, edit found: Pairs) {
  proved require are_in(strip, pieces)

  claim are_in(strip, pieces) and found.has_all(old found)
  claim leaves_only(strip, old pieces, pieces, found)

  spans = longest_staircase(sorted_spans(strip, pieces))
  if spans.is_empty() { return }

  stairs = spans.map(span => pieces[span.at])
  proof a_staircase_is_in_order(strip, stairs, spans, pieces)
  add_overlaps(strip, stairs, spans, edit found)
  proof other_spans_arent_owned(strip, stairs, spans, found)

  var is_stair = List.filled(pieces.size, false)
  for span in spans {
    invariant is_stair.size == pieces.size and every at in 0..pieces.size {
      if is_stair[at] { stairs.has(pieces[at]) }
    }

    is_stair[span.at] = true
  }

  is_clear = gaps.clear_of_stairs(strip, stairs, pieces)
  var kept = 0
  for at in 0..pieces.size {
    invariant 0 <= kept <= at and every i in at..pieces.size { pieces[i] == (old pieces)[i] }
    invariant every i in 0..at {
      is_stair[i] or any j in 0..kept { pieces[j] == (old pieces)[i] }
    }

    invariant every i in 0..at {
      is_stair[i] or has_met(strip, (old pieces)[i], stairs, found)
    }

    if is_stair[at] { continue }
    if not is_clear[at] { meet_stairs(strip, stairs, pieces[at], edit found) }
    prove has_met(strip, pieces[at], stairs, found)
    pieces[kept] = pieces[at]
    kept += 1
  }

  pieces.truncate(kept)
  proof only_others_are_left(strip, old pieces, stairs, pieces, found)
}

// Returns the places of as many spanning pieces as don't cross each other, from bottom to top.
pub fn places_of_stairs(strip: Strip, pieces: [Piece]) -> List<u32> {
  // This is `are_in`. It's checked, since a library that imports the package can't prove it through
  // the closures in `Router.visit_strip`'s recursion (test/import_library.sh).
  require strip.left < strip.right
  require pieces.all(each => strip.is_reached_by(each.segment) and not points_left(each.segment))

  longest_staircase(sorted_spans(strip, pieces)).map(span => span.at)
}

// Adds the pairs of spanning pieces that lie along each other. The strip owns two only if one
// starts on its left boundary. Trying the others would repeat the work in every strip that they
// span.
fn add_overlaps(strip: Strip, pieces: [Piece], spans: [Span], edit found: Pairs) {
  proved require are_spans_of(spans, pieces, strip) and are_sorted(spans)

  claim found.has_all(old found) and have_met_those_along(strip, pieces, spans, spans.size, found)

  for i, piece in pieces {
    if piece.segment.start.x < strip.left { continue }

    var from = i, to = i + 1
    while from > 0 and coincide(spans[from - 1], spans[i]) { from -= 1 }
    while to < spans.size and coincide(spans[to], spans[i]) { to += 1 }

    for j in from..to {
      invariant found.has_all(old found) and have_met_those_along(strip, pieces, spans, i, found)
      invariant every k in from..j {
        if are_level(spans[k], spans[i]) { is_dealt_with(strip, piece, pieces[k], found) }
      }

      is_done = j <= i and pieces[j].segment.start.x >= strip.left
      if not is_done { add_if_owned(strip, piece, pieces[j], edit found) }
    }
  }
}

inline fn coincide(a: Span, b: Span) -> Bool {
  claim if a.is_proper() and b.is_proper() { result == are_level(a, b) }

  compare(a.left, b.left) == 0 and compare(a.right, b.right) == 0
}

// Like `remove_stairs`, for a strip that can't be split because no segment ends between its
// boundaries. It removes every spanning piece, and leaves those that have nothing to the right of
// the left boundary.
pub fn remove_spanning(strip: Strip, edit pieces: List<Piece>, edit found: Pairs) {
  proved require are_in(strip, pieces)
  proved require every piece in pieces {
    strip.is_spanned_by(piece.segment) or piece.segment.end.x == strip.left
  }

  claim are_in(strip, pieces) and found.has_all(old found)
  claim leaves_only(strip, old pieces, pieces, found)

  spans = sorted_spans(strip, pieces)

  // The other pieces lie on the left boundary, and there even spans that cross are in order.
  stairs = spans.map(span => pieces[span.at])
  proof sorted_spans_are_in_order(strip, stairs, spans)
  for at, piece in pieces {
    invariant every i in 0..at {
      strip.is_spanned_by(pieces[i].segment) or has_met(strip, pieces[i], stairs, found)
    }

    if not strip.is_spanned_by(piece.segment) { meet_stairs(strip, stairs, piece, edit found) }
  }

  add_overlaps(strip, stairs, spans, edit found)
  add_passing_pairs(strip, stairs, spans, edit found)
  proof other_spans_arent_owned(strip, stairs, spans, found)

  pieces.retain(piece => not strip.is_spanned_by(piece.segment))
  proof only_others_are_left(strip, old pieces, stairs, pieces, found)
}

// Adds the pairs of spanning pieces that meet at one point. As an insertion sort puts the spans in
// order at the right boundary, each passes just those that it meets in that way before the
// boundary.
fn add_passing_pairs(strip: Strip, pieces: [Piece], spans: [Span], edit found: Pairs) {
  proved require are_spans_of(spans, pieces, strip) and are_sorted(spans)

  claim found.has_all(old found) and have_met_those_passed(strip, pieces, spans, spans.size, found)

  var order = List<u32>()
  for i, span in spans {
    invariant found.has_all(old found) and is_order_at_right(order, spans, i)

    spec earlier = found
    var at = order.size
    while at > 0 and compare(spans[order[at - 1]].right, span.right) > 0 {
      invariant 0 <= at <= order.size and found.has_all(earlier)
      invariant every k in at..order.size {
        spans[order[k]].right.level() > span.right.level()
          and is_dealt_with(strip, pieces[i], pieces[order[k]], found)
      }

      add_if_owned(strip, pieces[i], pieces[order[at - 1]], edit found)
      at -= 1
    }

    order.insert(at, u32(i))
  }
}

// Returns the spanning pieces from bottom to top at the left boundary. Those that are level there
// go from top to bottom at the right boundary, so two meet exactly when the first isn't lower on
// the right.
fn sorted_spans(strip: Strip, pieces: [Piece]) -> List<Span> {
  proved require are_in(strip, pieces)

  claim are_sorted(result) and every span in result { span.is_among(pieces, strip) }
  claim every at, piece in pieces {
    if strip.is_spanned_by(piece.segment) {
      any span in result { span.at == at }
    }
  }

  var spans = List<Span>()
  for at, piece in pieces {
    invariant every span in spans { span.is_among(pieces, strip) }

    if strip.is_spanned_by(piece.segment) {
      spans.push(Span {
        at: u32(at),
        left: height_at(piece.segment, strip.left),
        right: height_at(piece.segment, strip.right),
      })
    }
  }

  parallel.sort_with(edit spans, (a, b) => goes_before(a, b))
  spans
}

inline fn goes_before(a: Span, b: Span) -> Bool {
  claim if a.is_proper() and b.is_proper() { result == not is_in_order(b, a) }

  order = compare(a.left, b.left)
  if order != 0 { order < 0 } else { compare(a.right, b.right) > 0 }
}

// Returns the longest subsequence in which the heights at the right boundary never fall.
fn longest_staircase(spans: [Span]) -> List<Span> {
  proved require are_sorted(spans) and every span in spans { span.is_proper() }

  claim is_staircase(result) and every span in result { spans.has(span) }

  // `tops[k]` is the lowest last step of any staircase of k + 1 steps so far.
  var tops = List<u32>(), step_below = List<u32?>()
  for i, span in spans {
    invariant step_below.size == i
      and are_steps_below(step_below, spans)
      and every top in tops { top < i }

    is_highest = tops.last() is some(top) and compare(spans[top].right, span.right) <= 0
    k = if is_highest {
      tops.size
    } else {
      tops.partition_point(top => compare(spans[top].right, span.right) <= 0)
    }

    step_below.push(tops.get(k - 1))
    if k == tops.size { tops.push(u32(i)) } else { tops[k] = u32(i) }
  }

  var staircase = List<Span>(), next: u32? = tops.last()
  while next is some(i) {
    invariant if next is some(j) {
      j < spans.size and every span in staircase { is_step_up(spans[j], span) }
    }

    staircase.push(spans[i])
    next = step_below[i]
  }

  staircase.reverse()
  staircase
}

// Adds the pairs of this piece and a stair.
fn meet_stairs(strip: Strip, stairs: [Piece], piece: Piece, edit found: Pairs) {
  proved require are_in_order_for(stairs, piece.segment, strip)

  claim has_met(strip, piece, stairs, found) and found.has_all(old found)

  (from, to) = stairs_met(strip, stairs, piece.segment)
  for at in from..to {
    invariant found.has_all(old found)
      and every i in from..at { is_dealt_with(strip, piece, stairs[i], found) }

    add_if_owned(strip, piece, stairs[at], edit found)
  }
}

// Returns the range of the stairs that aren't below both of a piece's ends, or above both.
inline fn stairs_met(strip: Strip, stairs: [Piece], segment: Segment) -> (Int, Int) {
  proved require are_in_order_for(stairs, segment, strip)

  claim 0 <= result.0 <= result.1 <= stairs.size
    and meets_only(segment, stairs, result.0, result.1, strip)

  (x0, y0) = end_within(strip, segment, segment.start)
  (x1, y1) = end_within(strip, segment, segment.end)

  // The search is cheaper from a whole point, and most pieces have one at an end.
  below = if y0.part == 0 {
    count_below(stairs, x0, Height.of(y0.whole))
  } else if y1.part == 0 {
    count_below(stairs, x1, Height.of(y1.whole))
  } else {
    count_below(stairs, x0, y0)
  }

  var from = below, to = below
  while from > 0 {
    stair = stairs[from - 1].segment
    if compare_line(stair, x0, y0) < 0 and compare_line(stair, x1, y1) < 0 { break }
    from -= 1
  }

  while to < stairs.size {
    stair = stairs[to].segment
    if compare_line(stair, x0, y0) > 0 and compare_line(stair, x1, y1) > 0 { break }
    to += 1
  }

  proof if from > 0 {
    ends_give_sides(strip, segment, stairs[from - 1].segment, x0, y0, x1, y1)
  }

  proof if to < stairs.size {
    ends_give_sides(strip, segment, stairs[to].segment, x0, y0, x1, y1)
  }

  proof staircases.neighbors_rule_out_the_rest(segment, stairs, from, to, strip)
  (from, to)
}

inline fn count_below(stairs: [Piece], x: i32, y: Height) -> Int {
  stairs.partition_point(stair => compare_line(stair.segment, x, y) < 0)
}

// Returns an end of a segment, or if that's outside the strip, where the segment leaves the strip.
inline fn end_within(strip: Strip, segment: Segment, end: Point) -> (i32, Height) {
  proved require strip.has_part_of(segment)

  claim if end == segment.start { is_after(result.0, result.1, segment, strip.entry(segment)) }
  claim if end == segment.end { is_after(result.0, result.1, segment, strip.exit(segment)) }

  x = i32(Int(end.x).clamp(strip.left, strip.right))
  (x, if x == end.x { Height.of(end.y) } else { height_at(segment, x) })
}
