// Deals with segments that span a whole strip, which no amount of splitting would thin out.
//
// Those that don't cross each other in the strip are stacked like stairs, so a binary search finds
// the ones that any other piece meets. The stairs are then finished, and aren't handed on to the
// strip's halves. Every spanning piece that is handed on meets a stair, so its cost is paid for by
// an intersection. The idea is from Balaban, "An optimal algorithm for finding segments
// intersections" (1995).

import parallel
import ./gaps
import ./geometry { Point, Segment }
import ./height { Height, compare, compare_line, height_at }
import ./pairs { Pairs }
import ./piece { Piece, add_if_owned, are_in }
import ./strip { Strip }

// A spanning piece, by its place in the strip's list, and its heights at the strip's edges.
data Span { at: u32, left: Height, right: Height }

// Removes as many spanning pieces as don't cross each other, and adds the pairs that they're in to
// `found`. The other pieces keep their order.
pub fn remove_stairs(strip: Strip, edit pieces: List<Piece>, edit found: Pairs) {
  proved require are_in(strip, pieces)

  claim are_in(strip, pieces)

  spans = longest_staircase(sorted_spans(strip, pieces))
  if spans.is_empty() { return }

  stairs = spans.map(span => pieces[span.at])
  var is_stair = List.filled(pieces.size, false)
  for span in spans { is_stair[span.at] = true }

  add_overlaps(strip, stairs, spans, edit found)
  is_clear = gaps.clear_of_stairs(strip, stairs, pieces)
  var kept = 0
  for at in 0..pieces.size {
    if is_stair[at] { continue }
    if not is_clear[at] { meet_stairs(strip, stairs, pieces[at], edit found) }
    pieces[kept] = pieces[at]
    kept += 1
  }

  pieces.truncate(kept)
}

// Two stairs can only meet within the strip by lying along each other, and it owns them only if one
// starts on its left edge. Trying the others would repeat the work in every strip that they span.
fn add_overlaps(strip: Strip, stairs: [Piece], spans: [Span], edit found: Pairs) {
  for i, stair in stairs {
    if stair.segment.start.x < strip.left { continue }

    for j in i + 1..spans.size {
      if compare(spans[j].left, spans[i].left) != 0 { break }
      add_if_owned(strip, stair, stairs[j], edit found)
    }

    for j in reverse 0..i {
      if compare(spans[j].left, spans[i].left) != 0 { break }
      if stairs[j].segment.start.x < strip.left {
        add_if_owned(strip, stair, stairs[j], edit found)
      }
    }
  }
}

// Like `remove_stairs`, for a strip that can't be split because no segment ends between its edges.
// It removes every spanning piece, and leaves those that have nothing to the right of the left
// edge.
pub fn remove_spanning(strip: Strip, edit pieces: List<Piece>, edit found: Pairs) {
  proved require are_in(strip, pieces)

  claim are_in(strip, pieces)

  var spans = sorted_spans(strip, pieces)

  // The other pieces lie on the left edge, and there even spans that cross are in order.
  stairs = spans.map(span => pieces[span.at])
  for piece in pieces {
    if not strip.is_spanned_by(piece.segment) { meet_stairs(strip, stairs, piece, edit found) }
  }

  // As an insertion sort puts them in order at the right edge, each passes just those that it
  // meets.
  for i in 1..spans.size {
    span = spans[i]
    var at = i
    while at > 0 and compare(spans[at - 1].right, span.right) >= 0 {
      add_if_owned(strip, pieces[span.at], pieces[spans[at - 1].at], edit found)
      spans[at] = spans[at - 1]
      at -= 1
    }

    spans[at] = span
  }

  pieces.retain(piece => not strip.is_spanned_by(piece.segment))
}

// Returns the spanning pieces from bottom to top at the left edge. Those that are level there go
// from top to bottom at the right edge, so two meet exactly when the first isn't lower on the
// right.
fn sorted_spans(strip: Strip, pieces: [Piece]) -> List<Span> {
  var spans = List<Span>()
  for at, piece in pieces {
    if strip.is_spanned_by(piece.segment) {
      spans.push(Span {
        at: u32(at),
        left: height_at(piece.segment, strip.left),
        right: height_at(piece.segment, strip.right),
      })
    }
  }

  parallel.sort_with(edit spans, (a, b) => {
    order = compare(a.left, b.left)
    if order != 0 { order < 0 } else { compare(a.right, b.right) > 0 }
  })

  spans
}

// Returns the longest subsequence in which the heights at the right edge never fall.
fn longest_staircase(spans: [Span]) -> List<Span> {
  // `tops[k]` is the lowest last step of any staircase of k + 1 steps so far.
  var tops = List<u32>(), step_below = List<u32?>()
  for i, span in spans {
    is_highest = tops.last() is some(top) and compare(spans[top].right, span.right) <= 0
    k = if is_highest {
      tops.size
    } else {
      tops.partition_point(top => compare(spans[top].right, span.right) <= 0)
    }

    step_below.push(tops.get(k - 1))
    if k == tops.size { tops.push(u32(i)) } else { tops[k] = u32(i) }
  }

  var staircase = List<Span>(), next: u32? = tops.last()
  while next is some(i) {
    staircase.push(spans[i])
    next = step_below[i]
  }

  staircase.reverse()
  staircase
}

// Adds the pairs of this piece and a stair. The stairs have to be in order from bottom to top at
// both of the piece's ends. It meets those that aren't below both ends, or above both.
fn meet_stairs(strip: Strip, stairs: [Piece], piece: Piece, edit found: Pairs) {
  (x0, y0) = end_within(strip, piece.segment, piece.segment.start)
  (x1, y1) = end_within(strip, piece.segment, piece.segment.end)

  // The search is cheaper from a whole point, and most pieces have one at an end.
  below = if y0.part == 0 {
    count_below(stairs, x0, Height.of(y0.whole))
  } else if y1.part == 0 {
    count_below(stairs, x1, Height.of(y1.whole))
  } else {
    count_below(stairs, x0, y0)
  }

  for stair in reverse stairs[..below] {
    if compare_line(stair.segment, x0, y0) < 0 and compare_line(stair.segment, x1, y1) < 0 { break }
    add_if_owned(strip, piece, stair, edit found)
  }

  for stair in stairs[below..] {
    if compare_line(stair.segment, x0, y0) > 0 and compare_line(stair.segment, x1, y1) > 0 { break }
    add_if_owned(strip, piece, stair, edit found)
  }
}

inline fn count_below(stairs: [Piece], x: i32, y: Height) -> Int {
  stairs.partition_point(stair => compare_line(stair.segment, x, y) < 0)
}

// Returns an end of a segment, or if that's outside the strip, where the segment leaves the strip.
inline fn end_within(strip: Strip, segment: Segment, end: Point) -> (i32, Height) {
  x = i32(Int(end.x).clamp(strip.left, strip.right))
  (x, if x == end.x { Height.of(end.y) } else { height_at(segment, x) })
}
